#!/usr/bin/env python3
# Catches up on three weeks of a real SQLite database with the built program, $PROGRAM. It runs in an
# empty folder.
import filecmp
import os
import random
import select
import shutil
import sqlite3
import subprocess
import time

PROGRAM = os.environ["PROGRAM"]
WEEKS = ["week1", "week2", "week3"]
COMMAND = [PROGRAM, "apply", "ship/db", *WEEKS]
rng = random.Random(1)


def change(name, *statements):
    database = sqlite3.connect(name, isolation_level=None)
    database.create_function("noise", 0, lambda: rng.randbytes(rng.randrange(20, 400)))
    for statement in statements:
        database.execute(statement)
    database.close()


def saved_record():
    try:
        stat = os.stat("ship/db.progress")
    except FileNotFoundError:
        return None
    return stat.st_ino, stat.st_mtime_ns


def expect_caught_up():
    assert filecmp.cmp("ship/db", "v3", shallow=False)
    assert os.listdir("ship") == ["db"]


change(
    "v0",
    "create table samples(id integer primary key, reading)",
    """with recursive ids(id) as (select 1 union all select id + 1 from ids where id < 20000)
       insert into samples select id, noise() from ids""",
)
for week, options, statements in [
    (1, "--scratch 256K", ["delete from samples where id % 7 = 0", "vacuum"]),
    (2, "--scratch 128K --page-size 1024", ["insert into samples select -id, noise() from samples"]),
    (3, "--scratch 512K --page-size 65536", ["delete from samples where id % 5 = 0", "vacuum"]),
]:
    shutil.copy(f"v{week - 1}", f"v{week}")
    change(f"v{week}", *statements)
    command = f"make v{week - 1} v{week} week{week} {options}"
    subprocess.run([PROGRAM, *command.split()], check=True, stdout=subprocess.DEVNULL)

# Once the first week's line is out, the next time that SQLite gets in it sees the last week's rows.
os.mkdir("ship")
shutil.copy("v0", "ship/db")
count = "select count(*) from samples"
last_count = sqlite3.connect("v3").execute(count).fetchall()
with subprocess.Popen(COMMAND, stdout=subprocess.PIPE, text=True) as process:
    select.select([process.stdout], [], [])
    reader = sqlite3.connect("ship/db", timeout=0)
    while True:
        try:
            assert reader.execute(count).fetchall() == last_count
            break
        except sqlite3.OperationalError as error:
            assert str(error) == "database is locked", error
    reader.close()
    assert process.stdout.read() == "".join(f"{week}: patched\n" for week in WEEKS)
assert process.returncode == 0
expect_caught_up()

# The same command is killed over and over. A run's second record is a new one.
shutil.copy("v0", "ship/db")
allowed = max(os.path.getsize(f"v{week}") for week in range(4)) + 512 * 1024
kills = 0
while True:
    record = saved_record()
    process = subprocess.Popen(COMMAND, stdout=subprocess.DEVNULL)
    for _ in range(rng.randint(1, 8)):
        while process.poll() is None and saved_record() == record:
            time.sleep(0.0002)
        record = saved_record()

    process.kill()
    if process.wait() == 0:
        break

    assert process.returncode == -9, process.returncode
    assert sum(entry.stat().st_size for entry in os.scandir("ship")) <= allowed
    kills += 1

print(f"killed {kills} times")
assert kills > 0
expect_caught_up()
