# pagepatch

pagepatch updates a large database file in place, from a small patch. It's for a machine that has a thin
link and no room for a second copy, such as a research vessel's. On shore, you compare the old edition with
the new one to make a patch. On board, you apply that patch to the old file. If patching is killed or the
power fails, you run the same command again, and it carries on.

It works on any file, which it treats as a row of pages of one size. It also knows about SQLite's locks
and journals.

## Try it
Build it in this folder, and put it on your path:

    stet release -o out/pagepatch
    export PATH="$PWD/out:$PATH"

Then run these lines in an empty folder. They make two editions of a file whose halves swap places, and
patch a copy of the old one.

```sh
seq 1 100000 > old.db
{ seq 50001 100000; echo "a new line"; seq 1 50000; } > new.db
cp old.db vessel.db

pagepatch make old.db new.db update.patch
pagepatch check vessel.db update.patch
pagepatch apply vessel.db update.patch
cmp vessel.db new.db && echo "the files are the same"
```

They print this:

```text
from     588,895 bytes, SHA-256 b2bc7d3f8b652d2ec96865b68ad8f80e22cca174abe1aed7889e242a747d590f
to       588,906 bytes, SHA-256 06e32a6bf2161f3c5a754aed570c6da13b694081bbecd03f204854fa0df6b4ac
pages    144 of 144 change, at 4,096 bytes each
bytes    588,895 copied, 0 zeros, 11 sent
scratch  1,184,768 bytes, with up to 71 pages waiting
patch    1,422 bytes
ready to patch
patched
the files are the same
```

The first six lines are the patch's summary. Nearly all of the new file is copied from the old one, so
very little has to be sent.

## Updating a database
On shore, make the patch, and send it to the vessel. `show` prints a patch's summary again, at either end.

    pagepatch make old.db new.db update.patch
    pagepatch show update.patch

`make` replaces any earlier file of the patch's name. Patches aren't compressed, so it may pay to compress
them for the link. To see just the summary, give `/dev/null` as the patch. There are two options:

- `--page-size` is the size of the database's pages. It's 4096 by default, and may be up to 16777216.
- `--scratch` is the most disk that `apply` may use beside the database. It's `16M` by default, where
  sizes count in powers of 1,024, and the least is a little over two pages. More scratch space can make
  the patch smaller, and takes fewer syncs to apply.

On board, close the database in its own program, and then apply the patch.

    pagepatch check reference.db update.patch   # says what apply would do, and changes nothing
    pagepatch apply reference.db update.patch   # if it's stopped, run it again
    pagepatch status reference.db               # exits with 1 while a patch is unfinished

While it works, `apply` keeps a *progress record* in `reference.db.progress`. It writes each new record as
a *draft* first, in `reference.db.progress.new`. Until `apply` has succeeded, don't read, move or replace
the database. Keep the patch and the record too, since the patch can't be finished without them.

| Exit code | Meaning |
|-|-|
| 0 | The work is done, or the database was already up to date. |
| 1 | The command was refused, and nothing has changed. |
| 2 | The command line has a mistake. |
| 3 | A file couldn't be read or written. Mend that, and run it again. If only standard output failed, the work is done. |
| 4 | Something else changed or moved the database, or a link to it, during the patch. Restore it or put it back and run it again, or repair it. |

## Catching up on several patches
Give `apply` all the patches that you've missed, oldest first:

    pagepatch apply reference.db week1.patch week2.patch week3.patch

It prints a line for each:

    week1.patch: already up to date
    week2.patch: patched
    week3.patch: patched

The patches are applied in the order given, and the database stays locked from the first to the last.
They may have different page sizes and scratch sizes, and you may list those that are already applied.
If it's stopped, run the same command again. `check` and `show` take one patch.

All of them are checked before the first one starts. So if one is damaged, doesn't follow the one
before it or wouldn't have room, the command is refused in that patch's name, and nothing has changed.
A database that none of them fits is refused in the first one's name.

## Repairing a database
If a patch is refused because the database isn't the file that shore expects, or the progress record
is damaged, the vessel can tell shore what it has.

1. On board, take an inventory and send it ashore. Then leave the database and its record alone.

       pagepatch inventory reference.db vessel.inventory

   It holds a *fingerprint* of 8 bytes for each page, and at most 200 bytes more, so it's about 480 KB for
   a database of 240 MB. Give it the `--page-size` that your patches use.

2. On shore, make a patch from it. `old.db` is the edition that the vessel should have had, and may be
   `new.db` itself.

       pagepatch make old.db new.db repair.patch --inventory vessel.inventory

   A page on board is known if it's the same as the one at its place in either edition. The patch
   leaves alone those that are already new, and copies only from known pages, so light damage adds little
   to the usual patch. A half-finished patch can cost far more, since it may have overwritten bytes that
   were to be copied. For a file whose records were being sorted, the repair took 431 KB, against the usual
   24 KB. The summary's last line counts the unknown pages. The page size is the inventory's, so
   `--page-size` is a mistake here.

3. On board, apply it. If it's stopped, run the same command again.

       pagepatch check reference.db repair.patch --abandon
       pagepatch apply reference.db repair.patch --abandon

   `--abandon` gives up a record that's damaged or is another patch's, but only if the database is
   exactly this patch's starting file or its finished one. `check`, and any refusal, leave the record.
   With no record, or this patch's own, the option changes nothing.

To catch up in the same command, give `--abandon` once, as in
`apply reference.db repair.patch week4.patch --abandon`. You also need it if one of several patches stopped,
and you've put back an edition other than that patch's old or new one.

If the database has changed since the inventory, the repair is refused, so take another. If it's
refused because its steps "don't give the file that it names", two fingerprints have collided, so take
another at a different page size.

## When a command is refused
A patch is refused if it's damaged, if it's for another file, or if the disk hasn't room for it. The other
reasons are rarer.

- **The database is in use.** `apply` is refused at once while another program holds an `flock` on the
  database, or a lock on a range of its bytes, as SQLite does. It keeps both kinds out while it runs.
  `check` and `inventory` are only refused by an exclusive lock, and only keep those out. `make` does the
  same for both its files, unless their disk can't lock.
- **A journal is pending.** A file's journals have its name plus `-wal` or `-journal`, after following a
  symbolic link, and one is pending if it has a first byte that isn't zero. That stops `apply`, `check` and
  `inventory`, and it stops `make` for either file. Open and close the database in its own program to clear
  it, or move the journal away if a patch is unfinished. pagepatch never changes or removes a journal.
- **The database has a hard link.** A patch won't start, since a backup that was made that way would change
  too. One that was stopped still resumes.
- **The new file has a progress record.** `make` refuses it, even if the record is damaged, since the file
  may be half patched. The old file may have one.
- **The patch is the same file as the record or its draft.** `apply` and `check` refuse it until you
  rename it.

Some names for an output count as mistakes in the command line. `make` won't save its patch over either
edition, a journal of theirs or the inventory. Nor will it use the name of their records or drafts, or its
standard output. `inventory` won't save to a file that exists, or by the name of a journal, the record or
the draft.

## Limits
**The size of patches, and memory**
- A file with few distinct values, such as flags or lines from a short list of words, can give a large
  patch for a small change.
- A small change to every number in a file takes about ten times the file's size in memory, at both ends.

**Other programs**
- Nobody may read the database while a patch is unfinished, since it's a mix of old and new pages.
  Nothing keeps them out while the patch is stopped.
- A program that holds no lock isn't noticed. An idle SQLite connection holds none unless it's in WAL mode,
  and may later write old rows back, so close it first. Nor is a lock noticed if it starts at byte
  3 × 2^61 or later, far past any of SQLite's.
- A WAL that's kept after a clean close is refused as a pending journal. `pragma wal_checkpoint(truncate)`
  clears it.
- Each run looks for journals once, before its first change. SQLite can't start a journal after that,
  but one that's copied there isn't noticed.
- `make` panics, and saves nothing, if the new file changes through a memory map while it runs.
- A file that's put in the database's place while a patch is stopped is accepted if finishing gives the new
  one, and is refused otherwise. If it's accepted, any bytes of its own are lost.
- That goes for a backup that's linked into the database's place, as by `ln -f backup reference.db`.
  If the patch stopped early enough, it resumes, and the backup changes too. So restore by copying.
- Patches and inventories have a checksum, and aren't signed.

**Disks**
- A power cut counts as a kill, so long as a torn write damages only its own bytes. On a disk that can
  garble a whole sector, the page size has to be a multiple of the sector's, and so does the size of
  an old file that grows.
- After a disk error, restart the machine before you take an inventory or use `--abandon`. Pages that
  failed to reach the disk may read back until then, and only their own patch would write them again.
- Hard links and disk space are looked at again as each patch starts. If a link has been made or the
  disk has filled meanwhile, the command stops between two patches, and exits with 3. That can also
  happen to a sparse file on a nearly full disk, since zeros that a patch wrote are taken for holes.

**Names and output**
- Naming the database as `/dev/stdin` hides its journals and its record, except from `make`.
- A named pipe at the record's name hangs a run.
- A database whose name has 243 bytes or more can't be patched.
- The record goes with the database's name, so `status` and `make` don't find it by a hard link or
  after a rename. If the file or its folder is replaced in the instant after a run has checked its name,
  that run may still save or remove the record once before it exits with 4, even if the record is by then
  another run's.
- If `inventory` is killed, it may leave a hidden, unfinished file beside its own. It compares names
  as they're spelled, so on a disk that ignores case, don't call its file `REFERENCE.DB-WAL`.
- If nobody reads its output any more, as after `| head -1`, `apply` may end between two patches.

## What's proved, and what's only tested
Stet's compiler proves the claims that are written in the source, for every patch and every page size. In
short, it's proved that `apply` never destroys bytes that it still needs, that a refusal changes nothing,
and that it only reports success after reading the new file back. That a whole patch survives kills and
power cuts is only tested, though its main steps are proved. So is nearly all of `make`'s work, which is why
it tries each patch before saving it.

### Proved
The proofs know a file by its size and its SHA-256. What they say about its bytes assumes that no other
program changes it meanwhile.

**Before anything changes**
- `apply` writes nothing until its checks have passed. A run that exits with 1 has written nothing, however
  many patches it was given.
- A patch only starts on its old file, and only resumes from its own record. It does neither unless
  finishing would give the new file. A patch or a record with a wrong checksum is never used.
- `apply` changes nothing unless it got both kinds of lock, and then found no pending journal. `check`,
  `inventory` and `make` take shared locks and look for journals too, though `make` does without a kind of
  lock that the disk lacks. The journals' names, and that the locks last for the run, are only tested.
- A patch doesn't start on a file that has a hard link. Nothing changes unless each patch was found to be
  neither the record nor its draft.
- Without `--abandon`, a record that's damaged or is another patch's is never passed over. With it, the
  database still has to be the patch's old file or its new one.
- The check that compares the database with a patch accepts the right file. With no record, it only refuses
  a working patch's old file for a hard link or for want of space. It lets a stopped patch resume if that
  would give the new file, and the database has a size that it expects. That nothing else in `apply` refuses
  the right file is only tested, and so is how much space it asks for.

**While it patches**
- `apply` never overwrites or cuts off a byte that it has yet to copy, or a byte of the new file that it
  won't write again.
- Each page is built just as the patch describes it, and is saved in the record before it's written to its
  own place. The only other writes to the database are zeros where it grows. Nothing is written past the
  new file's end.
- Each round of writes gets further than the last, and no record holds more pages than the patch allows.
- `apply` never panics partway through a patch, or while decoding one, whatever its bytes. That it doesn't
  panic before a patch or between two is only tested.

**If it's stopped**
- The record is only ever replaced whole, by a finished draft, and it reads back as it was saved. Only a
  missing file counts as no record.
- Whatever garbage a stop leaves where `apply` was writing, the record and the database still lead to the
  same finished file. Saving the next record doesn't change that file either.
- The record is only removed once the database has been synced, and read as the new file.

**When it finishes**
- `apply` only exits with 0 once it has read the database as the last patch's new file, and removed the
  record. After removing it, it has found that the name you gave still leads to the database.
- Several patches are all read before any starts, and each starts from the new file of the one before, or
  ends with that same file. Once `apply` has chosen where to begin, it takes them in order and leaves none
  out. Choosing where to begin is only tested, and so is checking a later patch's steps, space and hard
  links in advance. Each patch still gets the proved checks when its turn comes.

**The other commands**
- `check`, `status` and `show` change nothing. `make` only writes the patch, and `inventory` only saves its
  own file, under a name that's free.
- `make` saves no patch unless it found no progress record for the new file. Following a symbolic link to
  that file is only tested, and so are the names that it won't give the patch.
- An inventory has the database's size and hash, decodes as it was encoded, and is never used with a wrong
  checksum. That the saved file holds it is only tested.
- When `make` tries a repair, it gets just the result that the vessel would, so long as the pages that it
  took for known are on board. Telling which pages are known is only tested, but `apply` tries the repair
  again on the real file before it changes anything.

### Where the proofs stop
- They have no model of a disk. The argument that joins the proved steps from one run to the next is only
  written out, at the top of src/recovery.stet. It takes for granted that a write, even a torn one, changes
  no bytes but its own, that synced bytes stay, and that a rename happens wholly or not at all.
- They begin once the command line has been read. Using just the files that you named, in your order, and
  following a symbolic link to the database are only tested. So is what the commands print.
- On shore, nothing is proved about finding what to copy, ordering the pages or encoding the patch.

### Checked on every run
- `apply` reads the finished file back after its last change, and exits with 4 unless it has the new file's
  size and hash.
- Before and after it saves or removes the record, `apply` checks that the name that you gave still leads to
  the file that it opened. For a symbolic link, it also checks the name that it first led to.
- `make` decodes its patch and tries it before saving it, without writing to either file. It panics if that
  gives another file, or uses an unknown page.

### Only tested
- The file ends up as the new one, byte for byte, after kills, power cuts with torn writes, and failed
  writes and syncs. A simulated disk tries these at each change, and many times in a row. test/killed.py
  kills the real program.
- A repair works from any mix of pages and under the same faults, and `status` shows a patch throughout.
  test/repair.py repairs a real SQLite database, and checks what that costs.
- Several patches do what they would one by one, the same command finishes them after a fault at any
  change, and no other program gets a lock between two. test/weeks.py tries that on a real database.
- An inventory has the right fingerprints and size, avoids the names that the database needs, and is saved
  whole or not at all. The old file's inventory gives the usual patch, and no page that's known to be new is
  sent.
- A stop leaves the database at a size that the next run expects, and a draft never harms the last record.
- The patch that `make` writes names the two files that it was given, and reads back as it was planned. A
  patch, a record and an inventory from an earlier release still work.
- Damage changes the checksum, and two runs at once on one file don't interfere.
- Each refusal has the right message and advice, comes in the right order, and leaves the journals alone.
  test/sqlite.py tries a real SQLite that has crashed, is open or is writing, and real locks.
- If a link, a folder or the file is swapped at any moment of a run, the same command finishes once it's
  put back.
- `make` won't send its patch to standard output, and each command reports an output that can't be written.
- The records fit in `--scratch`, and patching fits in the space that it asks for, even in a sparse
  file. That leaves out the disk's rounding to blocks, and a disk that compresses or keeps snapshots.
- Ordering the pages only adds bytes to the patch to break a circular dependency. How few it adds is a
  heuristic.
- slow/huge.sh patches and repairs a file of 5 GiB, and gives it several patches at once.

## Speed and memory
Neither end holds the database in memory, but both hold the patch, which takes about twice its size,
plus some tens of bytes for each piece of a page and some hundreds for each changed page. `apply` also needs
about twice the scratch size, and `make` an index of up to 512 MiB (or 1/128 of a file of over 64 GiB,
at the default page size). `inventory` and `make` hold about three times an inventory's size.
With several patches, `apply` holds them all at once.

| On four cores | Patch | make | apply |
|-|-:|-:|-:|
| 264 MB of SQLite, after 15,000 scattered changes | 2.1 MB | 2 s | 2 s |
| The same, and then vacuumed | 29 MB, or 8.6 MB with `--scratch 2G` | 4 s | 6 s |
| 1 GiB, with a byte inserted at the start | 1.3 MB | 8 s | 11 s |
| 1 GiB, with its pages shuffled | 2.3 MB | 8 s | 20 s |

slow/year.py times catching up on a SQLite table of a million rows, with an index on a random column.
It starts at about 260 MB, and each week inserts or replaces 15,000 random rows, for a patch of 5 MB.

| Patches | One by one | One command | Its memory |
|-|-:|-:|-:|
| 13 | 14 s | 18 s | 0.4 GB |
| 26 | 28 s | 38 s | 0.7 GB |
| 52 | 59 s | 87 s | 1.3 GB |
| 52, run again after a kill in the first | | 86 s | 1.3 GB |

## How it works
`make` describes each changed page as pieces of old pages, zeros and fresh bytes (src/matcher.stet).
It orders the pages so that readers come before the pages that they read (src/ordering.stet). In a
cycle, a new page waits in scratch space until its old bytes have been read. If too many wait, the
one with the least left to read is written, and those bytes go in the patch. For a repair,
the known pages stand in for the old file (src/known_file.stet).

`apply` doesn't trust that order, and works out for itself when each page may be overwritten
(src/schedule.stet). It checks the file's SHA-256, and rehearses the whole patch without writing
(src/survey.stet). Then, in rounds, it builds pages, saves them in the progress record, writes those
that needn't wait, and syncs (src/applying.stet). A run that resumes repeats the last round.
With several patches, it first finds where to begin and checks the rest (src/chain.stet). It rehearses
each later one from a map of where each byte comes from, which it updates a patch at a time
(src/preview.stet).

src/main.stet has the command line and each command's order of checks, and src/wording.stet has the
messages for refusals. A module's tests are beside it, and those that run whole commands on a simulated
machine are in src/commands/. The scripts in test/ and slow/ run the built program. To check a change, run
`stet prove --thorough` and then `stet test --thorough --scripts`. NOTES.md has the rules that a change
has to keep.
