#!/usr/bin/env python3
# Gives the built program, $PROGRAM, each kind of standard output. It runs in an empty folder.
import os
import pathlib
import pty
import socket
import subprocess

PROGRAM = os.environ["PROGRAM"]


def run(command, stdout=subprocess.PIPE, **options):
    return subprocess.run(
        [PROGRAM, *command.split()], stdout=stdout, stderr=subprocess.PIPE, timeout=30, **options
    )


for name, text in [("old", "alpha\n"), ("new", "bravo\n")]:
    pathlib.Path(name).write_text(text)
assert run("inventory old inv").returncode == 0


# Each of these returns a descriptor to read, one to write, and any name of the output's own.
def a_pipe():
    return *os.pipe(), []


def a_socket():
    return *(end.detach() for end in socket.socketpair()), []


def a_terminal():
    reader, writer = pty.openpty()
    return reader, writer, [os.ttyname(writer), "/dev/tty"]


def a_named_pipe():
    os.mkfifo("fifo")
    return os.open("fifo", os.O_RDWR), os.open("fifo", os.O_WRONLY), ["fifo"]


def a_file():
    writer = os.open("log", os.O_WRONLY | os.O_CREAT)
    os.link("log", "same")
    return os.open("log", os.O_RDONLY), writer, ["log", "same"]


# A new session's /dev/tty is the first terminal that it opens.
def start_session():
    os.setsid()
    if os.isatty(1):
        os.close(os.open(os.ttyname(1), os.O_RDWR))


os.symlink("/dev/stdout", "link")
for kind in [a_pipe, a_socket, a_terminal, a_named_pipe, a_file]:
    reader, writer, names = kind()
    for name in ["/dev/stdout", "/dev/fd/1", "/proc/self/fd/1", f"/dev/fd/{writer}", "link", *names]:
        for option in ["", "--inventory inv"]:
            command = f"make old new {name} {option}"
            result = run(command, writer, pass_fds=[writer], preexec_fn=start_session)
            assert result.returncode == 2 and b"standard output" in result.stderr, (kind, result)
            os.write(writer, b".")
            assert os.read(reader, 1000) == b".", (kind, command)

SUMMARY = b"""\
from     6 bytes, SHA-256 b6a98d9ce9a2d9149288fa3df42d377c3e42737afdcdaf714e33c0a100b51060
to       6 bytes, SHA-256 5da8f23decf397b13f4f55b6fb8a61936238bfe08ed9d901132974f1beccc45c
pages    1 of 1 change, at 4,096 bytes each
bytes    0 copied, 0 zeros, 6 sent
scratch  8,736 bytes, with up to 0 pages waiting
patch    121 bytes
"""

result = run("make old new /dev/null")
assert (result.returncode, result.stdout) == (0, SUMMARY), result
assert run("make old new /dev/null", subprocess.DEVNULL).returncode == 0

# Any other stream gets the patch and nothing else.
assert run("make old new patch").returncode == 0
result = run("make old new /dev/stderr")
assert (result.returncode, result.stderr) == (0, pathlib.Path("patch").read_bytes()), result

# With an output that can't be written, each command does the same work, and exits with 3 for 0.
pathlib.Path("newest").write_text("delta\n")
assert run("make new newest next").returncode == 0
for number, command in enumerate([
    "make db ../new made",
    "make db ../new made --inventory ../inv",
    "show ../patch",
    "check db ../patch",
    "apply db ../patch",
    "apply db ../patch ../next",
    "apply db ../next",
    "status db",
    "inventory db listed",
    "inventory db db",
    "--help",
    "apply --help",
]):
    outcomes = []
    for name, mode in [("null", "w"), ("full", "w"), ("zero", "r")]:
        folder = pathlib.Path(f"{name}{number}")
        folder.mkdir()
        (folder / "db").write_text("alpha\n")
        with open(f"/dev/{name}", mode) as output:
            result = run(command, output, cwd=folder)
        outcomes.append((result, {file.name: file.read_bytes() for file in folder.iterdir()}))

    usual, usual_files = outcomes[0]
    for result, files in outcomes[1:]:
        assert files == usual_files, result
        if usual.returncode == 0:
            assert result.returncode == 3 and result.stderr.count(b"\n") == 1, result
            assert result.stderr.startswith(b"pagepatch: ") and b"standard output" in result.stderr
        else:
            assert (result.returncode, result.stderr) == (usual.returncode, usual.stderr), result
