#!/usr/bin/env python3
# Times a year of weekly patches to a SQLite table of a million rows, one by one and in one command.
# It takes about ten minutes and 2 GB of disk. Set PROGRAM to the built program's absolute path.
import filecmp
import os
import random
import shutil
import sqlite3
import subprocess
import tempfile
import time

PROGRAM = os.environ["PROGRAM"]
WEEKS = [f"week{number}" for number in range(1, 53)]
rng = random.Random(1)


def put_rows(ids):
    database = sqlite3.connect("new")
    database.execute("create table if not exists t(id integer primary key, k int, v text)")
    database.execute("create index if not exists by_k on t(k)")
    rows = ((id, rng.getrandbits(40), rng.randbytes(rng.randint(60, 160)).hex()) for id in ids)
    database.executemany("insert or replace into t values (?, ?, ?)", rows)
    database.commit()
    database.close()


def start(patches):
    return subprocess.Popen([PROGRAM, "apply", "db", *patches], stdout=subprocess.DEVNULL)


# Returns the seconds and the megabytes that it took.
def apply(patches):
    began = time.monotonic()
    _, status, usage = os.wait4(start(patches).pid, 0)
    assert status == 0
    return time.monotonic() - began, usage.ru_maxrss * 1024 // 10**6


def compare(title, patches, one_by_one):
    seconds, megabytes = apply(patches)
    print(f"{title}: {seconds:.0f} s and {megabytes} MB, against {one_by_one:.0f} s", flush=True)
    assert seconds <= 3 * one_by_one


with tempfile.TemporaryDirectory() as folder:
    os.chdir(folder)
    put_rows(range(0, 2_000_000, 2))
    shutil.copy("new", "first")
    for week in WEEKS:
        shutil.copy("new", "old")
        put_rows(rng.randrange(2_000_000) for _ in range(15_000))
        subprocess.run([PROGRAM, "make", "old", "new", week], check=True, stdout=subprocess.DEVNULL)

    shutil.copy("first", "db")
    singly = [apply([week])[0] for week in WEEKS]
    for count in [13, 26, 52]:
        shutil.copy("first", "db")
        compare(f"{count} patches", WEEKS[:count], sum(singly[:count]))
    assert filecmp.cmp("db", "new", shallow=False)

    shutil.copy("first", "db")
    with start(WEEKS[:1]) as process:
        while process.poll() is None and not os.path.exists("db.progress"):
            time.sleep(0.001)
        process.kill()
    assert os.path.exists("db.progress")
    compare("52 patches, after a kill in the first", WEEKS, sum(singly))
    assert filecmp.cmp("db", "new", shallow=False)
