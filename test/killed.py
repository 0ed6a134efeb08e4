#!/usr/bin/env python3
# Patches a vacuumed SQLite database with the built program, $PROGRAM, and kills it over and over.
import filecmp
import os
import shutil
import subprocess

from helpers import PROGRAM, change, each_kill, size_of_folder

SCRATCH = 512 * 1024

change(
    "old",
    "create table samples(id integer primary key, station, reading)",
    "create index by_station on samples(station)",
    """with recursive ids(id) as (select 1 union all select id + 1 from ids where id < 60000)
       insert into samples select id, id * 7919 % 10007, noise() from ids""",
)
shutil.copy("old", "new")
change(
    "new",
    "delete from samples where id % 97 = 0",
    "update samples set reading = noise() where id % 101 = 0",
    "vacuum",
)

subprocess.run([PROGRAM, "make", "old", "new", "patch", "--scratch", str(SCRATCH)], check=True)
assert os.path.getsize("patch") < os.path.getsize("new") / 5

os.mkdir("ship")
shutil.copy("old", "ship/db")
allowed = max(os.path.getsize("old"), os.path.getsize("new")) + SCRATCH
for _ in each_kill("ship/db", ["patch"], most_records=2, most_delay=0.005):
    assert size_of_folder("ship") <= allowed

assert filecmp.cmp("ship/db", "new", shallow=False)
assert os.listdir("ship") == ["db"]
