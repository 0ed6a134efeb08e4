# Notes

## Open questions about the spec
- **Does "killed" include a power cut?** We take it that it does, and that a cut may tear a page as
  it's written. So every new page passes through the progress record, and the scratch space can't be
  zero: the least is a little over two pages. We assume that a torn write damages only its own bytes.
  On a disk that can garble a whole sector, the page size has to be a multiple of the sector's, and
  so does the size of an old file that grows. Otherwise a cut may leave a patch that can't resume.
- **May the database be read while it's being patched?** We assume not. Until the patch finishes it's
  a mix of old and new pages, and only programs that respect `flock` are kept out.
- **Is a file that's put there while a patch is stopped "a different starting file"?** If it differs
  only in bytes that the patch will overwrite and no longer reads, we can't tell it from a torn
  write, so it becomes the new file and those bytes are lost. That's so even before the first step,
  when the old hash could still be checked. We could also refuse a file with another inode, but then
  a stopped patch couldn't be moved to another disk.
- **Could a patch be forged?** We assume that the link damages patches but doesn't forge them. They
  have a checksum, and no signature.

## Rules that must always hold
1. When patching says that it has finished, my file is the new one, byte for byte, and stays so.
2. However often patching is killed, running it again finishes the job.
3. No page is overwritten while a later step still needs its old bytes.
4. A patch that's for another file, or was damaged on the way, is refused before anything changes.
5. Patching takes no more disk than the larger of the two files, plus the scratch space that I chose.
6. Ordering the overwrites adds no bytes to the patch, except to break a circular dependency.
7. A patch never changes a database that another program has locked, or that has a pending journal.
8. A refusal leaves the database, its journals, the progress record and the patch as they were.

## Other rules
- A database that's already the new file is a success, and not a different starting file.
- A resumed patch can't check the old file's hash. It goes on only if finishing would give the new
  file's, and is otherwise refused.
- If the database is replaced by the old file or the new one while a patch is stopped, applying that
  patch again puts things right. Any other patch is refused while the progress record is there.
- A run stops, and leaves the progress record alone, if the database's name no longer leads to the
  file that it opened. It looks before each round, and before it says that it has finished.
- A damaged progress record is never ignored, and an unfinished patch can't be undone.
- A patch is refused at its start if the disk hasn't room for the file's growth, the scratch space,
  and the holes that it may fill in a sparse file. There, a block of zeros is taken for a hole.
- "In use" comes before a journal's refusal. `check` holds shared locks while it runs, so SQLite can
  read meanwhile, but can't write to the database's own file. `make` takes no lock.
- On a disk that can't lock ranges of bytes, `apply` and `check` exit with 3.
- A second name only matters to a patch that would start from its first step, even one whose database
  was restored while it was stopped. A patch that resumes changes the file under all its names.
- A journal's refusal comes before any that's about the database's bytes or its record. Any record,
  even a damaged one, makes the advice "move the journal away".
- A journal that's a folder, a pipe or a device can't be read. One that's a link to nothing is absent.
- `make` won't save its patch over either file's `-wal`, `-journal` or `-shm`, and exits with 2.
- The progress record is beside the database, after following a symbolic link, and has its
  permissions. The next record is written to `DATABASE.progress.new` first, so the scratch space
  holds two records. Whatever else has that name is removed. Pages that wait may fill half of each
  record.
- A patch that has one of the record's names is refused after "in use", and before a journal's
  refusal. `status` is given no patch, so it takes one at `DATABASE.progress` for a damaged record.
- A size such as `16M` counts in powers of 1,024.
