# Notes

## Open questions about the spec
- Should `make old new new-wal` be refused when that journal doesn't exist yet? Today it's only refused if
  the journal exists, though a record's name is refused either way. The patch then passes for a pending journal.

## Rules that must always hold
1. When `apply` succeeds, the name that I gave leads to the last patch's new file, byte for byte. It
   stays so, and no progress record is left.
2. However often `apply` is killed, running the same command again finishes the job, whether that's one
   patch, several or a repair. A power cut counts as a kill.
3. No page is overwritten while a later step still needs its old bytes.
4. A patch that's for another file, or was damaged on the way, is refused. So is a repair if the database
   has changed since its inventory, or if two fingerprints collide.
5. A refusal changes no file. With several patches, any refusal comes before the first one changes anything.
6. Patching takes no more disk than the larger of the two files, plus the scratch space that I chose.
7. Ordering the overwrites adds no bytes to the patch, except to break a circular dependency.
8. A patch never changes a database that another program has locked, or that has a pending journal. The
   database stays locked from the first patch to the last.
9. Whatever bytes the vessel has, the patch from its inventory gives the new file, unless rule 4 refuses it.
10. From the record that a repair gives up until the database is the repair's new file, `status` never
    says that no patch is in progress.
11. Taking an inventory changes no existing file.
12. `make` never succeeds on a file that's locked for writing, or on a NEW whose patch is unfinished.

## Other rules
**The order of refusals**
- `apply` and `check` look in this order: a patch that can't be read as one, "in use", a patch that has one
  of the record's names, a pending journal, the wrong record or file, a hard link, and want of space. With
  several patches, each of those is looked for in all of them, as far as the wrong file. The rest are then
  looked for a patch at a time.
- Once its files are open, `make` looks in this order: locks, journals, a PATCH at a record's or a draft's
  name, and NEW's record. `inventory` looks at FILE's name before it opens the database.

**The progress record**
- It's beside the database, after following a symbolic link, and has the database's permissions. The scratch
  space holds it and its draft, and pages that wait may fill half of each. Whatever else has the draft's
  name is removed.
- If the database is replaced by the old file or the new one while a patch is stopped, applying that patch
  again puts things right. If it has to start again, it's refused for a hard link, like a new one. Any other
  patch needs `--abandon` while the record is there. An unfinished patch can't be undone.
- A record that names this patch but doesn't fit it is damaged. One that can't be read at all exits with 3,
  even with `--abandon`. With that option, a database that's neither of the patch's files is refused as a
  different starting file.
- Anything at the record's name counts as a record for `make` and `status`, even a patch. A draft doesn't.
- Any record, even a damaged one, makes the advice on a journal "move the journal away".

**Disk space**
- A patch needs room at its start for the file's growth, the scratch space, and the holes that it may fill
  in a sparse file. There, a block of zeros is taken for a hole.
- A record that's given up stays until this patch's first record replaces it. So the disk needs room for
  that one, of up to 256 bytes, however much the old one will free.

**Several patches**
- They begin at the one whose record is there, if it can go on, and otherwise at the first whose old or new
  file the database is. So a list that comes back to an earlier file, or has a patch twice, may do some
  work again.
- Those that are already applied have to follow one another too. The refusal for a gap names both patches.
- If the database has changed since one of them stopped, and none of them fits it, the refusal names the
  stopped one as well as the first.
- A hard link or want of space that would refuse a later patch refuses the whole command, even if an
  earlier one could resume. That one can still be applied by itself.
- If a later patch can't start after all, for a reason other than a hard link or want of space, the command
  exits with 4.
- Between two patches there's no record, so after a kill there `status` says that none is in progress.
  The database is then the earlier patch's new file.

**Names and links**
- If the database's name stops leading to the file that `apply` opened, exit 4 comes ahead of any other
  failure, and any record is left alone.
- If a folder in the database's name is a symbolic link, `apply`'s messages give real, full paths.
- A journal that's a folder, a pipe or a device can't be read. A link to nothing is no journal.
- `make` and `inventory` protect a file's `-shm` as they do its journals. For `inventory`, a link to nothing
  counts as a FILE that exists.
- If standard output goes to `/dev/null`, then `/dev/stdout` is a name for that, and is allowed as PATCH.
- `status` exits with 3 for anything but a regular file, as `check` does.

**Locks**
- While `make`, `check` or `inventory` runs, SQLite can read, but can't write to the database's own file.
  `status` takes no lock.
- On a disk that can't lock ranges of bytes, `apply`, `check` and `inventory` exit with 3. So does `make`
  if a lock fails for any reason but that the disk lacks that kind.

**Inventories**
- `inventory` syncs the database, so that a power cut doesn't change the file that it describes.
- A page's fingerprint is the first 8 bytes of its SHA-256. A page on board has to match in length too.
  If it matches both OLD's page and NEW's, it's taken for OLD's.
