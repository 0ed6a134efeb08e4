# Reviews

## 2027-01-07, at 805844b

### What I tried
- 20,800 random lists of up to five patches, at mixed page and scratch sizes, with empty files and
  editions that come back. 8,200 began with a repair. After 28,000 kills at writes, syncs, renames and
  removals, every one ended as the right file, with no record. So did runs with failed disk calls.
- A year of weekly patches to real SQLite, resuming from a record of 2.4 GB, and pages of up to 16 MiB,
  also on repetitive content.
- Patches that were cut short, repeated, out of order, piped or oddly named. A database that was linked,
  cut or replaced during a run, a second run at once, and a full or closed output.
- I didn't try a real power cut or a real full disk.

### Bugs, worst first
None of them lost data. In 2 to 5, `old` and `db` hold `alpha\n`, `new` holds `bravo\n`, and `p` is from
`pagepatch make old new p`. To pause a run at its write to `db`, put
`strace -f -o /dev/null -e inject=pwrite64:delay_enter=2s:when=3` before it.

1. **A year's patches take 14 minutes in one command, and one minute one by one.**
   - Input: a SQLite table `t(id integer primary key, k int, v text)` with an index on `k`, and a million
     rows with even ids, a random `k` and 120 to 320 random hex digits in `v` (262 MB). Each week does
     `insert or replace` on 15,000 random ids below 2,000,000, for a patch of 5 MB with the default
     options. Then `pagepatch apply db w01 … w52`, with a release build.
   - Right: not much longer than one by one. README.md gives only "a third longer", for three.
   - Seen: the right file, but twice the patches take four to seven times as long, while the database
     is locked and nothing is printed. A rerun has that wait too. With `w01` stopped partway, a run of
     26 patches that was killed after 60 s hadn't added one page.

     | Patches | One by one | One command | Until its first line | Memory by then |
     |-:|-:|-:|-:|-:|
     | 3 | 3 s | 5 s | 2 s | 0.1 GB |
     | 13 | 13 s | 30 s | 18 s | 0.4 GB |
     | 26 | 27 s | 122 s | 97 s | 0.8 GB |
     | 52 | 59 s | 846 s | 789 s | 1.7 GB |

2. **`make` into a pipe succeeds, and gives a patch that can't be applied.**
   - Input: `pagepatch make old new /dev/stdout | gzip > p.gz`. README.md suggests compressing patches.
   - Right: the 121 bytes of `p`, or else a refusal, as for `-`.
   - Seen: exit 0, no warning, and 450 bytes, which end with the summary. On board, `apply` says "the
     patch is damaged or incomplete, so send it again", which can't help. It's the same with
     `/dev/stdout > file`, and with `| pagepatch apply db /dev/stdin`.

3. **`apply` says "patched" though the database's name now leads to an unpatched file.**
   - Input: `ln -s db current; cp old backup; pagepatch apply current p`. While it's paused,
     `ln -sfn backup current`.
   - Right: exit 4. By NOTES.md, a run stops "if the database's name no longer leads to the file that
     it opened", and looks "before it says that it has finished". See also rules 1 and 12.
   - Seen: `patched` and exit 0, while `current` reads `alpha`. Only `db` was patched. A list of patches
     does the same.

4. **A database that's named by an open descriptor loses its journals and its record.**
   - Input: `echo x > db-wal; pagepatch check /dev/stdin p < db`.
   - Right: exit 1, for `db-wal`, since README.md has journals found "after following a symbolic link".
     `make /dev/stdin new q < db` does refuse.
   - Seen: `ready to patch` and exit 0. `inventory /dev/stdin FILE < db` succeeds too, and once `db` is a
     copy of `new`, so does `apply`. On a half-patched `db` with its record, `status /dev/stdin < db`
     says "no patch is in progress", and exits with 0.

5. **A database that's replaced during a round is reported as missing, with exit 3.**
   - Input: `pagepatch apply db p`. While it's paused, `cp old x; mv x db`.
   - Right: exit 4, which README.md gives for "something else changed or moved the database".
   - Seen: exit 3 and `"db": no such file or folder; apply the patch again to finish it`, though `db` is
     there, after two lines of advice on `Disk.unlink` and `Disk.close`. Running it again works. Cutting
     a file of 40 pages to 100 bytes during a patch also gives 3 and that advice, and then the next run
     is refused.

### Known gaps that could hurt, for the owner to decide
README.md or NOTES.md names each of these, but for the last. I saw them all.
- **An idle SQLite connection can silently undo a patch.** Outside WAL mode it holds no lock, so `apply`
  succeeds. Where both editions had the same change counter, it went on reading the old row, and its
  next insert put that row back in the file.
- Nothing keeps readers out of a stopped patch. SQLite said "database disk image is malformed". After a
  rename, or by a hard link, `status` says that no patch is in progress.
- After an early stop, `ln -f backup db` and `apply` change the backup too.
- If a stopped patch replaces every page, any file of the same size that's put there is overwritten, and
  `apply` says "patched".
- A list can end between two patches, and `status` then says that none is in progress. That happened after
  a kill, after `| head -1`, and on a sparse file with too little free space (which I faked).
- A list that comes back to its first edition does all its work again each time that it's run.
- `make` doesn't look for a progress record. It takes a half-patched file as NEW with no warning, and that
  patch applies. It also saves over any other file that's named as PATCH, even OLD's record.

### What's called proved
In a scratch copy, I made four slips at once, and all 176 claims were still proved: dropping every patch
after the second from the command line, saving only an inventory's first 50 bytes, refusing any single
patch with `--abandon`, and a panic between two patches. Also, the claim on exit 0 only says that some
patch succeeded. The program has none of these faults, but README.md called more proved than is.

## 2027-01-07, a second review, at 77fc4e0
The code hasn't changed, so the five bugs above are still open. I looked mostly at the shore's end.

### What I tried
- `make` on timestamps, fill bytes, DNA, flags and fixed-width text, with pages down to 1 byte, and a
  patch of 4.4 GB. `make` and `inventory` on files that changed meanwhile, or had an open transaction.
- What a repair costs, after 19 different stops.
- 285,000 patches, records and inventories that were altered and then given a right checksum. None
  panicked or hung. Each was refused with the database unchanged, or ended as the right file.
- Odd and long names, `..` through a linked folder, and links, folders and pipes at the record's names.
  Signals, `status` during a run, 9,000 small patches in one command, and faked disks that lack owners,
  permissions or locks.
- I didn't try a real power cut, a real full disk, or running as another user.

### Bugs, worst first
None of them lost data or left a wrong file. I used a release build, with default options unless given.

1. **Repairing a half-finished patch can cost 20 times the usual patch.**
   - Input: `old` is 8,000,000 random bytes, and `new` is its records of 10,000 bytes, sorted. After
     `pagepatch make old new p; cp old db`, kill `pagepatch apply db p` halfway, by putting
     `strace -f -o /dev/null -e inject=pwrite64:signal=KILL:when=1000` before it. Then
     `pagepatch inventory db inv; pagepatch make old new r --inventory inv`.
   - Right: README.md says that "a half-finished patch costs little more than the usual patch".
   - Seen: the first row below. In each row the summary counts 0 unknown pages, and the repair works.
     The promise held for weekly changes, an inserted byte and shuffled whole pages.

     | Change, stopped halfway | `--scratch` | Usual patch | Repair |
     |-|-:|-:|-:|
     | 8 MB, with records of 10,000 bytes sorted | 16M | 24 KB | 440 KB |
     | 64 MiB, with records of 1,000 bytes sorted | 256M | 567 KB | 11.1 MB |
     | The SQLite file above, after a week and a vacuum | 2G | 10.1 MB | 17.6 MB |

2. **One inserted page gives a patch of 10 MB, if the file has few distinct values.**
   - Input: `old` is 64 MiB of lines. Each is a random one of eight words, such as `sand` or `mud`,
     padded with spaces to 16 bytes with its newline. `new` is 256 more such lines, which fill one page,
     and then `old`. Then `pagepatch make old new p`.
   - Right: about 53 KB, which the same change takes on random bytes, since every page but the first is
     a whole old page. No size is promised, but the link is thin, and README.md gives 1.3 MB for an
     insertion into a file 16 times as large.
   - Seen: a working patch of 10,022,872 bytes. It gzips to 3.6 MB, and all of `new` gzips to 3.1 MB.
     A page put before 128 MiB of bytes that are each 0 or 1 takes 32.5 MB, in place of 103 KB.

3. **`make` panics if a program changes NEW through a memory map.**
   - Input: `old` and `new` are the same 64 MiB of random bytes. Map `new` with Python's `mmap`, and change
     `m[200]`. Then set `m[200:208] = os.urandom(8)` every 10 ms while `pagepatch make old new p` runs.
   - Right: exit 3 and "it has changed since it was read", as for a change by `write`. README.md
     mentions this panic, but the user isn't told that the file changed.
   - Seen: exit 101 and `Panic at src/making.stet:62 "the patch doesn't give the new file"`, in five runs
     of five. No patch is saved.

4. **A finished patch exits with 101 if its log is on a full disk.**
   - Input: with the small files of the first review, `pagepatch apply db p > /dev/full`.
   - Right: 0, since the database is the new file, or 3, for a file that couldn't be written. README.md
     has no other code for it.
   - Seen: exit 101 and "The program couldn't write its standard output", though `db` is patched. A list
     of patches, `inventory` and `status` give 101 too.

### Gaps that could hurt, for the owner to decide
- **`make` can ship a transaction that was never committed.** NOTES.md says that it takes no lock. With
  `pragma journal_mode=memory`, I updated all 50,000 rows of an 11 MB NEW, ran `make`, and rolled back.
  `make` and `apply` exited with 0. The vessel then had 41,819 rows with the uncommitted value, and passed
  `integrity_check`. `inventory` refused that same NEW as in use, and `make` refuses it in the usual modes.
- **`apply` can need ten times the database's size in memory.** README.md says "some tens of bytes for each
  piece", but no command shows the number of pieces. I added 18 to each 64-bit timestamp in a file of
  1 GiB. The patch was 411 MB, and `apply` took 11 GB and 82 s. Replacing every byte takes 2.2 GB and 10 s.
- A program that keeps its WAL, as after `.filectrl persist_wal 1` in `sqlite3`, has its database refused
  even after a clean close. Opening and closing it in that program, as advised, doesn't help. Nor does
  `sqlite3 db .quit`. It takes a query, without that setting.
- These are unlikely, and no page names them. `status` on a folder says "no patch is in progress" and
  exits with 0. A named pipe at `db.progress` makes `status`, `check` and `apply` hang. A database with a
  name of 243 bytes or more can't be patched, and gives exit 3.
