#!/usr/bin/env python3
# Repairs a real SQLite database with the built program, $PROGRAM. It runs in an empty folder.
import filecmp
import os
import shutil
import subprocess

from helpers import PROGRAM, change, each_kill, kill_after, saved_record

PAGE = 4096


def run(command, exit_code=0):
    result = subprocess.run([PROGRAM, *command.split()], capture_output=True, text=True)
    assert result.returncode == exit_code, result
    return result.stdout


# Returns how many pages on board are unknown.
def make_repair(editions="old new"):
    run("inventory db inv")
    assert os.path.getsize("inv") <= os.path.getsize("db") // PAGE * 8 + 200
    summary = run(f"make {editions} repair --inventory inv --scratch 256K")
    os.remove("inv")
    return int(summary.splitlines()[6].split()[1].replace(",", ""))


# On a busy machine the kill may come too late. Returns whether half the pages or more were left.
def kill_early():
    shutil.copy("old", "db")
    if not kill_after(10, "db", ["week"]) or saved_record("db") is None:
        return False
    words = run("status db", exit_code=1).replace(",", "").split()
    built, total = int(words[-5]), int(words[-3])
    return 0 < built <= total / 2


def expect_repaired():
    assert filecmp.cmp("db", "new", shallow=False)
    assert run("status db") == "no patch is in progress\n"


change(
    "old",
    "create table samples(id integer primary key, reading)",
    """with recursive ids(id) as (select 1 union all select id + 1 from ids where id < 60000)
       insert into samples select id, noise() from ids""",
)
shutil.copy("old", "new")
change("new", "delete from samples where id % 97 = 0", "vacuum")
run("make old new week --scratch 256K")
week = os.path.getsize("week")

shutil.copy("old", "db")
assert make_repair() == 0 and filecmp.cmp("repair", "week", shallow=False)

# Switching to WAL mode changes a few bytes of the first page.
change("db", "pragma journal_mode = wal")
run("apply db week", exit_code=1)
assert make_repair() == 1 and os.path.getsize("repair") <= week + 2 * PAGE
run("apply db repair")
expect_repaired()

change("db", "pragma journal_mode = wal")
assert make_repair("new new") == 1 and os.path.getsize("repair") <= 2 * PAGE
run("apply db repair")
expect_repaired()

# The week's patch is killed and its record is lost, and then the repair is killed over and over.
assert any(kill_early() for _ in range(100))
with open("db.progress", "w") as record:
    record.write("garbled\n")

make_repair()
assert os.path.getsize("repair") <= week + 256 * 1024
run("apply db repair", exit_code=1)
for _ in each_kill("db", ["repair", "--abandon"], most_records=4):
    if not filecmp.cmp("db", "new", shallow=False):
        assert "is unfinished" in run("status db", exit_code=1)

expect_repaired()
