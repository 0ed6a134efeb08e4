#!/usr/bin/env python3
# Patches a vacuumed SQLite database with the built program, $PROGRAM, and kills it over and over.
import filecmp
import os
import random
import shutil
import sqlite3
import subprocess
import time

PROGRAM = os.environ["PROGRAM"]
SCRATCH = 512 * 1024
rng = random.Random(1)


def change(name, *statements):
    database = sqlite3.connect(name, isolation_level=None)
    database.create_function("noise", 0, lambda: rng.randbytes(rng.randrange(20, 400)))
    for statement in statements:
        database.execute(statement)
    database.close()


def saved_record():
    try:
        stat = os.stat("ship/db.progress")
    except FileNotFoundError:
        return None
    return stat.st_ino, stat.st_mtime_ns


change(
    "old",
    "create table samples(id integer primary key, station, reading)",
    "create index by_station on samples(station)",
    """with recursive ids(id) as (select 1 union all select id + 1 from ids where id < 60000)
       insert into samples select id, id * 7919 % 10007, noise() from ids""",
)
shutil.copy("old", "new")
change(
    "new",
    "delete from samples where id % 97 = 0",
    "update samples set reading = noise() where id % 101 = 0",
    "vacuum",
)

subprocess.run([PROGRAM, "make", "old", "new", "patch", "--scratch", str(SCRATCH)], check=True)
assert os.path.getsize("patch") < os.path.getsize("new") / 5

os.mkdir("ship")
shutil.copy("old", "ship/db")
allowed = max(os.path.getsize("old"), os.path.getsize("new")) + SCRATCH
kills = 0
while True:
    record = saved_record()
    process = subprocess.Popen([PROGRAM, "apply", "ship/db", "patch"], stdout=subprocess.DEVNULL)

    # A run's first record repeats the last run's round, and its second is a new one.
    for _ in range(rng.randint(1, 2)):
        while process.poll() is None and saved_record() == record:
            time.sleep(0.0002)
        record = saved_record()

    time.sleep(rng.random() * 0.005)
    process.kill()
    if process.wait() == 0:
        break

    assert process.returncode == -9, process.returncode
    assert sum(entry.stat().st_size for entry in os.scandir("ship")) <= allowed
    kills += 1

print(f"killed {kills} times")
assert kills > 0
assert filecmp.cmp("ship/db", "new", shallow=False)
assert os.listdir("ship") == ["db"]
