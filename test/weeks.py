#!/usr/bin/env python3
# Catches up on three weeks of a real SQLite database with the built program, $PROGRAM. It runs in an
# empty folder.
import filecmp
import os
import select
import shutil
import sqlite3
import subprocess

from helpers import PROGRAM, change, each_kill, size_of_folder

WEEKS = ["week1", "week2", "week3"]


def expect_caught_up():
    assert filecmp.cmp("ship/db", "v3", shallow=False)
    assert os.listdir("ship") == ["db"]


change(
    "v0",
    "create table samples(id integer primary key, reading)",
    """with recursive ids(id) as (select 1 union all select id + 1 from ids where id < 20000)
       insert into samples select id, noise() from ids""",
)
for week, options, statements in [
    (1, "--scratch 256K", ["delete from samples where id % 7 = 0", "vacuum"]),
    (2, "--scratch 128K --page-size 1024", ["insert into samples select -id, noise() from samples"]),
    (3, "--scratch 512K --page-size 65536", ["delete from samples where id % 5 = 0", "vacuum"]),
]:
    shutil.copy(f"v{week - 1}", f"v{week}")
    change(f"v{week}", *statements)
    command = f"make v{week - 1} v{week} week{week} {options}"
    subprocess.run([PROGRAM, *command.split()], check=True, stdout=subprocess.DEVNULL)

# Once the first week's line is out, the next time that SQLite gets in it sees the last week's rows.
os.mkdir("ship")
shutil.copy("v0", "ship/db")
count = "select count(*) from samples"
last_count = sqlite3.connect("v3").execute(count).fetchall()
with subprocess.Popen([PROGRAM, "apply", "ship/db", *WEEKS], stdout=subprocess.PIPE, text=True) as process:
    select.select([process.stdout], [], [])
    reader = sqlite3.connect("ship/db", timeout=0)
    while True:
        try:
            assert reader.execute(count).fetchall() == last_count
            break
        except sqlite3.OperationalError as error:
            assert str(error) == "database is locked", error
    reader.close()
    assert process.stdout.read() == "".join(f"{week}: patched\n" for week in WEEKS)
assert process.returncode == 0
expect_caught_up()

# The same command is killed over and over.
shutil.copy("v0", "ship/db")
allowed = max(os.path.getsize(f"v{week}") for week in range(4)) + 512 * 1024
for _ in each_kill("ship/db", WEEKS, most_records=8):
    assert size_of_folder("ship") <= allowed

expect_caught_up()
