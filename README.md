# pagepatch

Updates a large database file in place, from a small patch, where there's no room for a second copy.
It works on any file, as a row of pages.

Build it with `stet release -o out/pagepatch`. On shore:

    pagepatch make old.db new.db update.patch
    pagepatch show update.patch

On board:

    pagepatch check reference.db update.patch   # says what apply would do, and changes nothing
    pagepatch apply reference.db update.patch   # if it's stopped, run it again
    pagepatch status reference.db               # exits with 1 while a patch is unfinished

Close the database first. Until `apply` has succeeded, don't read, move or replace it, and keep the
patch and `reference.db.progress`, since the patch can't be finished without them.

`apply` is refused at once while another program holds an `flock` on the database, or a lock on a
range of its bytes, as SQLite does. It keeps both kinds out while it runs. `check` and `inventory`
are only refused by an exclusive lock, and only keep those out. `make` does the same for both its files,
unless their disk can't lock.

`apply`, `check` and `inventory` refuse a database that has a pending journal, and `make` refuses
either file if it has one. A file's journals have its name plus `-wal` or `-journal`, after following
a symbolic link, and one is pending if it has a first byte that isn't zero. Open and close the
database in its own program to clear it, or move the journal away if a patch is unfinished. pagepatch
never changes or removes a journal.

`make` refuses a new file that has a progress record, even a damaged one, since it may be half patched.
The old file may have one. It exits with 2 if the patch would be either file's record or its draft.

A patch won't start on a database that has a hard link, since a backup that was made that way would
change too. One that was stopped still resumes. A patch that's the same file as `DATABASE.progress`
or `DATABASE.progress.new` is refused until you rename it.

`make` takes `--page-size` (4096 by default, and up to 16777216), and `--scratch` (16M), which is the
most disk that `apply` may use beside the database. More scratch space can make the patch smaller,
and takes fewer syncs to apply. Patches aren't compressed, so it may pay to compress them for the link.
Save the patch to a file first, since `make` exits with 2 if PATCH is its standard output, by any name.
To see just the summary, give it `/dev/null`.

| Exit code | Meaning |
|-|-|
| 0 | Done, or already up to date |
| 1 | Refused, and nothing has changed |
| 2 | A mistake in the command line |
| 3 | A file couldn't be read or written. Mend that, and run it again. If only standard output failed, the work is done |
| 4 | Something else changed or moved the database, or a link to it, during the patch. Restore it or put it back and run it again, or repair it |

## Catching up on several patches
    pagepatch apply reference.db week1.patch week2.patch week3.patch

    week1.patch: already up to date
    week2.patch: patched
    week3.patch: patched

The patches are applied in the order given, and the database stays locked from the first to the last.
They may have different page sizes and scratch sizes, and you may list those that are already applied.
If it's stopped, run the same command again. `check` and `show` take one patch.

All of them are checked before the first one starts. So if one is damaged, doesn't follow the one
before it or wouldn't have room, the command is refused in that patch's name, and nothing has changed.
A database that none of them fits is refused in the first one's name.

`--abandon` is given once, as in `apply reference.db repair.patch week4.patch --abandon`. You also need
it if one patch stopped, and you've put back an edition other than that patch's old or new one.

## Repairing a database
If a patch is refused because the database isn't the file that shore expects, or the progress record
is damaged, the vessel can tell shore what it has.

1. On board, take an inventory and send it ashore. Then leave the database and its record alone.

       pagepatch inventory reference.db vessel.inventory

   It takes 8 bytes a page and at most 200 more, so about 480 KB for a database of 240 MB. Give it the
   `--page-size` that your patches use. It exits with 2 if its file exists, or would be one of the
   database's journals, its record or the record's draft.

2. On shore, make a patch from it. `old.db` is the edition that the vessel should have had, and may be
   `new.db` itself.

       pagepatch make old.db new.db repair.patch --inventory vessel.inventory

   A page on board is known if it's the same as the one at its place in either edition. The patch
   leaves alone those that are already new, and copies only from known pages, so light damage or a
   half-finished patch costs little more than the usual patch. The summary's last line counts the
   unknown pages. The page size is the inventory's, so `--page-size` is a mistake here.

3. On board, apply it. If it's stopped, run the same command again.

       pagepatch check reference.db repair.patch --abandon
       pagepatch apply reference.db repair.patch --abandon

   `--abandon` gives up a record that's damaged or is another patch's, but only if the database is
   exactly this patch's starting file or its finished one. `check`, and any refusal, leave the record.
   With no record, or this patch's own, the option changes nothing.

If the database has changed since the inventory, the repair is refused, so take another. If it's
refused because its steps "don't give the file that it names", two fingerprints have collided, so take
another at a different page size.

## Limits
- A power cut counts as a kill, so long as a torn write damages only its own bytes. On a disk that can
  garble a whole sector, the page size has to be a multiple of the sector's, and so does the size of
  an old file that grows.
- Nobody may read the database while a patch is unfinished, since it's a mix of old and new pages.
  Nothing keeps them out while the patch is stopped.
- A file that's put there while a patch is stopped is accepted if finishing gives the new one. Any
  bytes of its own are then lost.
- That goes for a backup that's linked into the database's place, as by `ln -f backup reference.db`.
  If the patch stopped early enough, it resumes, and the backup changes too. So restore by copying.
- After a disk error, restart the machine before you take an inventory or use `--abandon`. Pages that
  failed to reach the disk may read back until then, and only their own patch would write them again.
- If `inventory` is killed, it may leave a hidden, unfinished file beside its own. It compares names
  as they're spelled, so on a disk that ignores case, don't call its file `REFERENCE.DB-WAL`.
- Patches and inventories have a checksum, and aren't signed.
- The record goes with the database's name, so `status` and `make` don't find it by a hard link or
  after a rename. If the file or its folder is replaced in the instant after a run has checked its name,
  that run may still save or remove the record once before it exits with 4, even if the record is by then
  another run's.
- A program that holds no lock isn't noticed, and an idle SQLite connection holds none unless it's in
  WAL mode. Nor is a lock that starts at byte 3 × 2^61 or later, far past any of SQLite's.
- Each run looks for journals once, before its first change. SQLite can't start a journal after that,
  but one that's copied there isn't noticed.
- Hard links and disk space are looked at again as each patch starts. If a link has been made or the
  disk has filled meanwhile, the command stops between two patches, and exits with 3. That can also
  happen to a sparse file on a nearly full disk, since zeros that a patch wrote are taken for holes.
- If nobody reads its output any more, as after `| head -1`, `apply` may end between two patches.

## How it works
`make` describes each changed page as pieces of old pages, zeros and fresh bytes (src/matcher.stet).
It orders the pages so that readers come before the pages that they read (src/ordering.stet). In a
cycle, a new page waits in scratch space until its old bytes have been read. If too many wait, the
one with the least left to read is written, and those bytes go in the patch. For a repair,
the known pages stand in for the old file (src/known_file.stet).

`apply` doesn't trust that order, and works out for itself when each page may be overwritten
(src/schedule.stet). It checks the file's SHA-256, and rehearses the whole patch without writing
(src/survey.stet). Then, in rounds, it builds pages, saves them in the progress record, writes those
that needn't wait, and syncs (src/applying.stet). A run that resumes repeats the last round.
With several patches, it first finds where to begin and checks the rest (src/chain.stet). It rehearses
each later one from a map of where each byte comes from, which it updates a patch at a time
(src/preview.stet).

Neither end holds the database in memory, but both hold the patch, which takes about twice its size,
plus some tens of bytes for each piece and some hundreds for each changed page. `apply` also needs
about twice the scratch size, and `make` an index of up to 512 MiB (or 1/128 of a file of over 64 GiB,
at the default page size). `inventory` and `make` hold about three times an inventory's size.
With several patches, `apply` holds them all at once.

| On four cores | Patch | make | apply |
|-|-:|-:|-:|
| 264 MB of SQLite, after 15,000 scattered changes | 2.1 MB | 2 s | 2 s |
| The same, and then vacuumed | 29 MB, or 8.6 MB with `--scratch 2G` | 4 s | 6 s |
| 1 GiB, with a byte inserted at the start | 1.3 MB | 8 s | 11 s |
| 1 GiB, with its pages shuffled | 2.3 MB | 8 s | 20 s |

slow/year.py times catching up on a SQLite table of a million rows, with an index on a random column.
It starts at about 260 MB, and each week inserts or replaces 15,000 random rows, for a patch of 5 MB.

| Patches | One by one | One command | Its memory |
|-|-:|-:|-:|
| 13 | 14 s | 18 s | 0.4 GB |
| 26 | 28 s | 38 s | 0.7 GB |
| 52 | 59 s | 87 s | 1.3 GB |
| 52, run again after a kill in the first | | 86 s | 1.3 GB |

## What's proved
These hold for every patch and every page size. What they say about a file's bytes assumes that
nothing else changes it meanwhile, and they know the old and new files by size and SHA-256.

- **No source is overwritten early.** `apply` never overwrites or cuts off a byte that a later step
  copies, or a byte of the new file that it won't write again. It only writes whole pages from the
  progress record that it last saved, each in its own place, and zeros where the file grows, before
  the first step.
- **A page is its pieces, joined.** The pieces fill it exactly, each source lies within the old page
  that it names, and building it reads nothing else.
- **A refusal changes nothing.** `apply` writes nothing until its checks have passed, or in a run that
  exits with 1, however many patches it has. A patch only starts on the old file, only resumes from its
  own record, and does neither unless finishing would give the new file. A patch or a record with a
  wrong checksum is never used.
- **Several patches are applied in order.** Before any starts, all have been read, and each either starts
  from the new file of the one before or ends with that same file. Once `apply` has chosen where to
  begin, it leaves none out. It only finishes once it has read the database as the last patch's new file,
  and removed the record. Choosing where to begin is only tested, and so is checking a later patch's
  steps, space and hard links in advance. Each patch still gets the proved checks when its turn comes.
- **A database that's in use, or has a pending journal, isn't changed.** `apply` first gets an
  exclusive `flock` and an exclusive lock on the file's bytes. Then it finds that each journal is
  missing, empty or begins with a zero. `check` and `inventory` do the same with shared locks. So does
  `make` for both its files, but for a kind of lock that the disk says it lacks. The journals' names, and
  that the locks last for the run, are only tested.
- **`make` saves no patch unless it found no progress record for the new file.** Following a symbolic
  link to that file is only tested, and so are the names that it won't give the patch.
- **A patch doesn't start on a hard link, or remove itself.** It only starts on a file that it found to
  have one name. Nothing changes unless each patch was found to be neither the record nor the record's
  draft, `DATABASE.progress.new`.
- **The right file is accepted.** This is proved of the check that compares the database with one patch.
  If there's no record, that check only refuses a working patch's old file for a hard link or for want
  of disk space. It lets a stopped patch resume if finishing would give the new file, and the database
  has a size that it expects. That nothing else in `apply` refuses the right file is only tested, and
  so is how much space it asks for.
- **A record is only given up on request.** Without `--abandon`, one that's damaged or is another
  patch's is never passed over. With it, that same check ignores such a record, but the database still
  has to be the patch's old file or its new one. A record is only removed once the database has been
  read as the new file.
- **A repair's rehearsal is right, whatever the unknown pages hold.** If the pages that `make` took for
  known are on board, it computes the hash of just the file that `apply` would leave. Telling
  which pages are known is only tested, but `apply` rehearses again on the real file.
- **An inventory replaces nothing.** `inventory` only locks, reads and syncs, and saves its own file
  under a name that's free. The inventory that it takes has the database's size and hash, decodes as it
  was encoded, and is never used with a wrong checksum. That the saved file holds it is only tested.
- **The record that's loaded is the one that was saved.** It's only replaced by a durable rename of a
  finished draft, and only a missing file counts as no record. Each record fits its patch, and while a
  patch runs, none has fewer steps built than the one before.
- **A stop doesn't change where the patch leads.** The record and the database together determine the
  finished file, and the rehearsal computes that file's hash. It's still the same file if a stop leaves
  garbage wherever `apply` was writing. It's also the same from round to round, since each round's
  pages are written and synced before the next begins. After the last round, the database holds it.
- **Every round gets further.** The pages that wait always leave room for one more, and none is
  dropped. `apply` never panics partway through a patch, or while decoding one, whatever its bytes.
  That it doesn't panic before a patch or between two is only tested.
- `check`, `status` and `show` change nothing, and `make` only writes the patch.
- No record holds more pages than the patch allows, and nothing is written past the new file's end.

**Where the proofs stop.**
- They have no model of a disk. Each part of surviving a stop is proved, but the argument that joins the
  parts across runs is only written out, at the top of src/recovery.stet. It takes for granted that a
  write, even a torn one, changes no bytes but its own, that synced bytes stay, and that a rename
  happens wholly or not at all.
- They begin once the command line has been read. Using just the files that you named, in your order,
  and following a symbolic link to the database are only tested. So is what the commands print, and that
  exit 0 means that all of several patches finished.
- On shore, nothing is proved about finding the pieces, ordering them or encoding them.

## What's checked on every run
- `apply` reads the finished file back after its last change, and only succeeds if it has the new
  file's size and hash. It's proved that this check is right, and that no patch succeeds
  without it, or before the database is synced and the record is removed.
- Before and after it saves or removes the record, `apply` checks that the name that you gave still
  leads to the file that it opened. For a symbolic link, it also checks the name that it first led to.
  It's proved that no patch succeeds unless your name passed that check after the record was removed.
- `make` decodes its patch and rehearses it before saving it, on the old file or on the known pages.
  It panics if that gives another file, or uses an unknown page.

## What's only tested
- The whole job: the file ends up as the new one, byte for byte, after kills, power cuts with torn
  writes, and failed writes and syncs. A simulated disk tries these at each change, and many times in
  a row, also on steps in random orders with the least room. test/killed.py kills the real program.
- The whole repair, from any mix of pages and under the same faults, and that `status` shows a patch
  throughout. test/repair.py repairs a real SQLite database, and checks what that costs.
- Several patches do what they would one by one, the same command finishes them after a fault at any
  change, and no other program gets a lock between two. test/weeks.py tries that on a real database.
- An inventory's fingerprints, its size, the names that it won't take, and that it's whole or absent.
  The old file's inventory gives the usual patch, and no page that's known to be new is sent.
- A stop leaves the database at a size that the next run expects, and a draft never harms the last
  record.
- The patch that `make` writes names the two files that it was given, and reads back as it was planned.
- Damage changes the checksum, and two runs at once on one file don't interfere.
- Each refusal's message and advice, their order, and that journals are left as they were.
  test/sqlite.py tries a real SQLite that has crashed, is open or is writing, and real locks.
- If a link, a folder or the file is swapped at any moment of a run, the same command finishes once it's
  put back.
- test/output.py tries standard output as PATCH, and each command with an output that can't be written.
- The records fit in `--scratch`, and patching fits in the space that it asks for, even in a sparse
  file. That leaves out the disk's rounding to blocks, and a disk that compresses or keeps snapshots.
- Ordering only adds bytes to the patch if they lie on a cycle. How few it adds is a heuristic.
- slow/huge.sh patches and repairs a file of 5 GiB, and gives it several patches at once.
