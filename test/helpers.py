# What the scripts that kill the built program share. It isn't run by itself.
import os
import random
import sqlite3
import subprocess
import time

PROGRAM = os.environ["PROGRAM"]
rng = random.Random(1)


# Runs SQL on the database. There, noise() gives some random bytes.
def change(name, *statements):
    database = sqlite3.connect(name, isolation_level=None)
    database.create_function("noise", 0, lambda: rng.randbytes(rng.randrange(20, 400)))
    for statement in statements:
        database.execute(statement).fetchall()
    database.close()


def size_of_folder(folder):
    return sum(entry.stat().st_size for entry in os.scandir(folder))


# Returns something that differs for each record that's saved, or None if there's no record.
def saved_record(database):
    try:
        stat = os.stat(f"{database}.progress")
    except FileNotFoundError:
        return None
    return stat.st_ino, stat.st_mtime_ns


# Kills `apply` this many seconds after it has saved this many records. Returns False if it finished first.
def kill_after(records, database, arguments, delay=0):
    record = saved_record(database)
    process = subprocess.Popen([PROGRAM, "apply", database, *arguments], stdout=subprocess.DEVNULL)
    for _ in range(records):
        while process.poll() is None and saved_record(database) == record:
            time.sleep(0.0002)
        record = saved_record(database)

    time.sleep(delay)
    process.kill()
    assert process.wait() in (0, -9), process.returncode
    return process.returncode != 0


# Kills the same `apply` until a run finishes, and yields after each kill. A run's first record repeats
# the last run's round, so `most_records` has to be 2 or more for it to get further.
def each_kill(database, arguments, most_records, most_delay=0):
    kills = 0
    while kill_after(rng.randint(1, most_records), database, arguments, rng.random() * most_delay):
        kills += 1
        yield

    print(f"killed {kills} times")
    assert kills > 0
