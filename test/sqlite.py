#!/usr/bin/env python3
# Runs the built program, $PROGRAM, beside a real SQLite. It runs in an empty folder.
import fcntl
import os
import pathlib
import shutil
import signal
import sqlite3
import subprocess
import sys

PROGRAM = os.environ["PROGRAM"]
TOP = pathlib.Path.cwd()


def connect(name, *statements):
    database = sqlite3.connect(name, isolation_level=None, timeout=0)
    for statement in statements:
        database.execute(statement).fetchall()
    return database


def run(command):
    return subprocess.run([PROGRAM, *command.split()], capture_output=True, text=True, timeout=30)


def expect_output(command, output):
    result = run(command)
    assert (result.returncode, result.stdout, result.stderr) == (0, output + "\n", ""), result


# Another process reads them, since closing a file here would drop this one's locks on it.
def every_file():
    return subprocess.check_output(["sha256sum", *sorted(os.listdir())])


def expect_refusal(command, words):
    before = every_file()
    result = run(command)
    assert (result.returncode, result.stdout) == (1, ""), result
    assert words in result.stderr and result.stderr.count("\n") == 1, result
    assert every_file() == before


# Goes to a new folder that has the files old, new and patch, and db, a copy of old.
def set_up(name, journal_mode):
    os.makedirs(TOP / name / journal_mode)
    os.chdir(TOP / name / journal_mode)
    connect(
        "old",
        f"pragma journal_mode = {journal_mode}",
        "create table samples(reading)",
        "insert into samples values (randomblob(100000))",
    ).close()
    shutil.copy("old", "new")
    shutil.copy("old", "db")
    connect("new", "insert into samples values (1)").close()
    assert run("make old new patch").returncode == 0


CRASH = """
import os, sqlite3, sys
database = sqlite3.connect("db", isolation_level=None)
database.executescript(sys.argv[1])
os._exit(0)
"""

for mode, journal, script in [
    ("wal", "db-wal", "insert into samples values (2)"),
    ("delete", "db-journal", "pragma cache_size = 1; begin; update samples set reading = zeroblob(1e5)"),
]:
    set_up("crashed", mode)
    subprocess.run([sys.executable, "-c", CRASH, script], check=True)
    for command in ["check db patch", "apply db patch", "make old db other", "make db new other"]:
        expect_refusal(command, f"{journal} holds changes, so open and close")

    connect("db", "select count(*) from samples").close()
    assert run("make db new other").returncode == 0
    expect_output("apply db other", "patched")

# These modes leave a journal behind after each commit.
for mode in ["persist", "truncate"]:
    set_up("harmless", mode)
    shutil.copy("old-journal", "db-journal")
    expect_output("apply db patch", "patched")
    assert os.path.exists("db-journal")

# A connection in WAL mode holds a shared lock for as long as it's open.
set_up("open", "wal")
other = connect("db", "select count(*) from samples")
assert os.path.getsize("db-wal") == 0
expect_refusal("apply db patch", "the database is in use")
expect_output("check db patch", "ready to patch")
other.close()
expect_output("apply db patch", "patched")

set_up("writing", "delete")
other = connect("db", "begin exclusive")
expect_refusal("apply db patch", "the database is in use")
expect_refusal("check db patch", "the database is in use")
other.close()
expect_output("apply db patch", "patched")

# In these modes an open transaction spills into the database, and only its lock gives it away.
for mode in ["memory", "off"]:
    set_up("uncommitted", mode)
    other = connect(
        "new",
        f"pragma journal_mode = {mode}",
        "pragma cache_size = 1",
        "begin",
        "update samples set reading = randomblob(1e5)",
    )
    expect_refusal("make old new other", "new is in use")
    other.close()

set_up("locked", "delete")
for take_lock in [
    lambda file, kind: fcntl.flock(file, kind),
    lambda file, kind: fcntl.lockf(file, kind, 1, 0),
    lambda file, kind: fcntl.lockf(file, kind, 1, (3 << 61) - 1),
]:
    with open("db", "r+b") as file:
        take_lock(file, fcntl.LOCK_SH)
        expect_refusal("apply db patch", "the database is in use")
        expect_output("check db patch", "ready to patch")
        take_lock(file, fcntl.LOCK_EX)
        expect_refusal("check db patch", "the database is in use")


# Returns a run that's suspended after it has saved a record, or none if it finished too soon.
def suspend_a_run():
    shutil.copy("old", "db")
    process = subprocess.Popen([PROGRAM, "apply", "db", "patch"], stdout=subprocess.DEVNULL)
    while process.poll() is None and not os.path.exists("db.progress"):
        pass
    process.send_signal(signal.SIGSTOP)
    if process.returncode is None:
        os.waitid(os.P_PID, process.pid, os.WSTOPPED | os.WEXITED | os.WNOWAIT)
    if os.path.exists("db.progress"):
        return process
    process.send_signal(signal.SIGCONT)
    assert process.wait() == 0


set_up("kept out", "delete")
connect("new", "update samples set reading = randomblob(200000)").close()
assert run("make old new patch --scratch 9K").returncode == 0
process = next(filter(None, (suspend_a_run() for _ in range(100))))
try:
    connect("db", "select count(*) from samples")
    assert False, "SQLite read the database while it was being patched"
except sqlite3.OperationalError as error:
    assert str(error) == "database is locked", error
finally:
    process.send_signal(signal.SIGCONT)
assert process.wait() == 0
assert connect("db").execute("pragma integrity_check").fetchall() == [("ok",)]
