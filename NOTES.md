# Notes

## Open questions about the spec
- Should `make old new new-wal` be refused when that journal doesn't exist yet? Today it's only refused if
  the journal exists, though a record's name is refused either way. The patch then passes for a pending journal.

## Rules that must always hold
1. When `apply` succeeds, the name that I gave leads to the last patch's new file, byte for byte. It
   stays so, and no progress record is left.
2. However often `apply` is killed, running the same command again finishes the job, whether that's one
   patch, several or a repair. A power cut counts as a kill.
3. No page is overwritten while a later step still needs its old bytes.
4. A patch that's for another file, or was damaged on the way, is refused. So is a repair if the database
   has changed since its inventory, or if two fingerprints collide.
5. A refusal changes no file. With several patches, any refusal comes before the first one changes anything.
6. Patching takes no more disk than the larger of the two files, plus the scratch space that I chose.
7. Ordering the overwrites adds no bytes to the patch, except to break a circular dependency.
8. A patch never changes a database that another program has locked, or that has a pending journal. The
   database stays locked from the first patch to the last.
9. Whatever bytes the vessel has, the patch from its inventory gives the new file, unless rule 4 refuses it.
10. From the record that a repair gives up until the database is the repair's new file, `status` never
    says that no patch is in progress.
11. Taking an inventory changes no existing file.
12. `make` never succeeds on a file that's locked for writing, or on a NEW whose patch is unfinished.

## Other rules
- A database that's already the new file is a success, and not a different starting file.
- A resumed patch can't check the old file's hash. It accepts whatever file is there if finishing
  would give the new one, and otherwise refuses it.
- A power cut may tear a page, so every new page passes through the progress record, and the least
  scratch space is a little over two pages.
- If the database is replaced by the old file or the new one while a patch is stopped, applying that
  patch again puts things right. Any other patch needs `--abandon` while the record is there, even
  if the stopped one is listed with it.
- A run exits with 4, and leaves the progress record alone, if the name that I gave, or the one that a
  link first led to, no longer leads to the file that it opened. That comes ahead of any other failure.
  If a patch hadn't begun or had just finished, there's no record to leave.
- If a folder in the database's name is a symbolic link, `apply`'s messages give real, full paths.
- A damaged record, or another patch's, is only given up with `--abandon`, and only if the database is
  this patch's starting file or its finished one. Any other file is refused as a different starting
  file. An unfinished patch can't be undone.
- A record that names this patch but doesn't fit it is damaged. One that can't be read at all exits
  with 3, even with `--abandon`.
- A record that's given up stays until this patch's first record replaces it. So the disk needs room
  for that one, of up to 256 bytes, however much the old one will free.
- A patch is refused at its start if the disk hasn't room for the file's growth, the scratch space,
  and the holes that it may fill in a sparse file. There, a block of zeros is taken for a hole.
- The refusals come in this order: a patch that can't be read as one, "in use", a patch that has one
  of the record's names, a pending journal, the wrong record or file, a hard link, and want of space.
- With several patches, each of those refusals is looked for in all of them, as far as the wrong file.
  The rest are then looked for a patch at a time.
- Several patches begin at the one whose record is there, if it can go on, and otherwise at the first
  whose old or new file the database is. So a list that comes back to an earlier file, or has a patch
  twice, may do some work again.
- Each patch has to start from the new file of the one before it, or to end with that same file. That
  goes for those that are already applied too. The refusal names both patches.
- If the database has changed since one of several patches stopped, and none of them fits it, the
  refusal is in the first one's name, and names the stopped one too.
- A hard link or want of space that would refuse a later patch refuses the whole command, even if an
  earlier one could resume. That one can still be applied by itself.
- A later patch that can't start after all isn't a refusal, since the database has changed. It exits
  with 3 for a hard link or want of space, and otherwise with 4.
- Between two patches there's no record, so after a kill there `status` says that none is in progress.
  The database is then the earlier patch's new file.
- `make`, `check` and `inventory` hold shared locks while they run, so SQLite can read meanwhile, but
  can't write to the database's own file.
- On a disk that can't lock ranges of bytes, `apply`, `check` and `inventory` exit with 3. `make` does
  without whichever kind of lock the disk lacks, and exits with 3 if a lock fails in another way.
- Any record, even a damaged one, makes the advice on a journal "move the journal away".
- A journal that's a folder, a pipe or a device can't be read. A link to nothing is no journal.
- `make` won't save its patch over either file's `-wal`, `-journal` or `-shm`, and exits with 2.
- `make` won't take the name of either file's record or draft even if there's none yet, since the patch
  would pass for a damaged record, or be removed.
- If standard output goes to `/dev/null`, then `/dev/stdout` is a name for that, and is allowed as PATCH.
- Once its files are open, `make` looks in this order: locks, journals, a PATCH at a record's or a
  draft's name, and NEW's record. Anything at `NEW.progress` counts as a record, but a draft doesn't.
- `inventory` won't take the name of the database's `-shm` either, and a link to nothing counts as a
  FILE that exists. It looks at FILE's name before it opens the database.
- `inventory` syncs the database, so that a power cut doesn't change the file that it describes.
- A page's fingerprint is the first 8 bytes of its SHA-256. A page on board is known if it has the
  length and the fingerprint of the page at the same place in OLD or NEW. If both, it's taken for OLD's.
- A patch that has to start again on a restored database is refused for a hard link, like a new one.
- The progress record is beside the database, after following a symbolic link, and has its
  permissions. The next record is written to `DATABASE.progress.new` first, so the scratch space
  holds two records. Whatever else has that name is removed. Pages that wait may fill half of each
  record.
- `status` is given no patch, so it takes one that's at `DATABASE.progress` for a damaged record.
- `status` exits with 3 for anything but a regular file, as `check` does. It takes no lock.
- A size such as `16M` counts in powers of 1,024.
