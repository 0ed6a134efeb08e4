# pagepatch

Updates a large database file in place, from a small patch, where there's no room for a second copy.
It works on any file, as a row of pages.

Build it with `stet release -o out/pagepatch`. On shore:

    pagepatch make old.db new.db update.patch
    pagepatch show update.patch

On board:

    pagepatch check reference.db update.patch   # says what apply would do, and changes nothing
    pagepatch apply reference.db update.patch   # if it's stopped, run it again
    pagepatch status reference.db               # exits with 1 while a patch is unfinished

Close the database first, and don't use it until `apply` has succeeded. Until then, keep the patch
and `reference.db.progress`, since the patch can't be finished without them.

`make` takes `--page-size` (4096 by default, and up to 16777216), and `--scratch` (16M), which is the
most disk that `apply` may use beside the database. More scratch space can make the patch smaller,
and takes fewer syncs to apply. Patches aren't compressed, so it may pay to compress them for the link.

| Exit code | Meaning |
|-|-|
| 0 | Done, or already up to date |
| 1 | Refused, and nothing has changed |
| 2 | A mistake in the command line |
| 3 | A file couldn't be read or written. Mend that, and run it again |
| 4 | Something else changed the database during the patch, so restore it |

## How it works
`make` describes each changed page as pieces of old pages, zeros and fresh bytes (src/matcher.stet).
It orders the pages so that readers come before the pages that they read (src/ordering.stet). In a
cycle, a new page waits in scratch space until its old bytes have been read. If too many wait, the
one with the least left to read is written, and those bytes go in the patch.

`apply` doesn't trust that order, and works out for itself when each page may be overwritten
(src/schedule.stet). It checks the file's SHA-256, and rehearses the whole patch without writing
(src/survey.stet). Then, in rounds, it builds pages, saves them in the progress record, writes those
that needn't wait, and syncs (src/applying.stet). A run that resumes repeats the last round.

Neither end holds the database in memory, but both hold the patch, which takes about twice its size,
plus some tens of bytes for each piece and some hundreds for each changed page. `apply` also needs
about twice the scratch size, and `make` an index of up to 512 MiB (or 1/128 of a file of over 64 GiB,
at the default page size).

| On four cores | Patch | make | apply |
|-|-:|-:|-:|
| 264 MB of SQLite, after 15,000 scattered changes | 2.1 MB | 2 s | 2 s |
| The same, and then vacuumed | 29 MB, or 8.6 MB with `--scratch 2G` | 4 s | 6 s |
| 1 GiB, with a byte inserted at the start | 1.3 MB | 8 s | 11 s |
| 1 GiB, with its pages shuffled | 2.3 MB | 8 s | 20 s |

## What's proved
- **No source is overwritten early.** A run of `apply` only writes over old bytes with a page from
  the progress record that it last saved, and only if no step that this record has yet to build reads
  that page. It builds only those steps afterward, and cuts off old bytes only after the last one.
- **A refusal changes nothing.** Nothing is written until the checks have passed. A patch only
  starts on a file whose size and hash are the old file's, only resumes from its own record, and does
  neither unless a rehearsal gave the new file's size and hash. Computing the hash and the rehearsal
  is only tested, as is accepting the right file.
- A waiting page isn't dropped from the record. A round that succeeds has written all its other
  pages, and synced them.
- No record holds more pages than the patch allows. That those fit in `--scratch` is tested.
- Decoding a patch never panics, whatever its bytes.

## What's checked on every run
- `apply` reads the finished file back, and only succeeds if it has the new file's size and hash.
- `make` decodes its patch and rehearses it on the old file before saving it.

## What's only tested
- The file ends up as the new one, byte for byte, after kills, power cuts with torn writes, and failed
  writes and syncs. A simulated disk tries these at each change, and many times in a row, and
  test/killed.py kills the real program.
- A page is the right size, so writing it doesn't touch its neighbors.
- A damaged patch or record is refused, and two runs at once don't interfere.
- Patching fits in the space that it asks for, apart from the disk's rounding to blocks.
- Ordering adds no bytes to a patch that has no cycle. With cycles it's a heuristic.
- slow/huge.sh patches a file of 5 GiB.
