# Notes

## Open questions about the spec
- **Should a patch resume on a backup that was linked into the database's place?** A stopped patch
  resumes whatever names its file has. So after `ln -f backup db`, if the patch had stopped so early
  that finishing still gives the new file, it resumes and the backup changes too. We could refuse a
  file with a second name whenever it still has the old file's hash.

## Rules that must always hold
1. When patching says that it has finished, my file is the new one, byte for byte, and stays so.
2. However often patching is killed, running it again finishes the job. A power cut counts as a kill.
3. No page is overwritten while a later step still needs its old bytes.
4. A patch that's for another file, or was damaged on the way, is refused before anything changes.
5. Patching takes no more disk than the larger of the two files, plus the scratch space that I chose.
6. Ordering the overwrites adds no bytes to the patch, except to break a circular dependency.
7. A patch never changes a database that another program has locked, or that has a pending journal.
8. A refusal leaves the database, its journals, the progress record and the patch as they were.

## Other rules
- A database that's already the new file is a success, and not a different starting file.
- A resumed patch can't check the old file's hash. It accepts whatever file is there if finishing
  would give the new one, and otherwise refuses it.
- A power cut may tear a page, so every new page passes through the progress record, and the least
  scratch space is a little over two pages.
- If the database is replaced by the old file or the new one while a patch is stopped, applying that
  patch again puts things right. Any other patch is refused while the progress record is there.
- A run stops, and leaves the progress record alone, if the database's name no longer leads to the
  file that it opened. It looks before each round, and before it says that it has finished.
- A damaged progress record is never ignored, and an unfinished patch can't be undone.
- A patch is refused at its start if the disk hasn't room for the file's growth, the scratch space,
  and the holes that it may fill in a sparse file. There, a block of zeros is taken for a hole.
- The refusals come in this order: a patch that can't be read as one, "in use", a patch that has one
  of the record's names, a pending journal, the wrong record or file, a hard link, and want of space.
- `check` holds shared locks while it runs, so SQLite can read meanwhile, but can't write to the
  database's own file. `make` takes no lock.
- On a disk that can't lock ranges of bytes, `apply` and `check` exit with 3.
- Any record, even a damaged one, makes the advice on a journal "move the journal away".
- A journal that's a folder, a pipe or a device can't be read. A link to nothing is no journal.
- `make` won't save its patch over either file's `-wal`, `-journal` or `-shm`, and exits with 2.
- A patch that has to start again on a restored database is refused for a hard link, like a new one.
- The progress record is beside the database, after following a symbolic link, and has its
  permissions. The next record is written to `DATABASE.progress.new` first, so the scratch space
  holds two records. Whatever else has that name is removed. Pages that wait may fill half of each
  record.
- `status` is given no patch, so it takes one that's at `DATABASE.progress` for a damaged record.
- A size such as `16M` counts in powers of 1,024.
