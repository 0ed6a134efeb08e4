// These tests call a command's function, to see or to fake its calls to the disk. Those that run
// whole commands are in src/commands/.
import system { Disk, FakeDisk }
import unix { FileControl }
import ./commands/helpers { old_text }

fn bytes_read() -> Int {
  Fs.read.calls.sum(call => if call.result is :ok(bytes) { bytes.size } else { 0 })
    + Disk.read_at.calls.sum(call => if call.result is :ok(count) { count } else { 0 })
    + Disk.read_at_yielding.calls.sum(call => if call.result is :ok(count) { count } else { 0 })
}

const not_a_patch = Refused { patch: :alone, reason: :unreadable(:not_a_patch) }

test "a database that's given as the patch is refused without being read"
    with Fs, Disk, FileInfo, FileControl = FakeDisk.new() {
  Fs.files["patch"] = "pagepatch 1\n".bytes
  Fs.files["db"] = List.filled(1 << 20, u8(7))
  expect apply(Location("patch"), [PatchFile { path: "db" }]) fails main.not_a_patch
  expect bytes_read() <= 1 << 16
}

test "no command reads far into a file that doesn't begin as a patch does"
    with Fs, Disk, FileInfo, FileControl = FakeDisk.new() {
  Fs.files["db"] = old_text.bytes
  Fs.files["other"] = concat(["pagepatch 1\n"[..each(0..12)], List.filled(1 << 20, u8(7))])
  other = PatchFile { path: "other" }
  match each(0..3) {
    0 => expect show(other) fails main.not_a_patch
    1 => expect check("db", other) fails main.not_a_patch
    else => expect apply(Location("db"), [other]) fails main.not_a_patch
  }

  expect bytes_read() <= 1 << 16
}

test "a database that's given as the inventory is refused without being read"
    with Fs, Disk, FileInfo, FileControl = FakeDisk.new() {
  Fs.files["db"] = List.filled(1 << 20, u8(7))
  expect inventory.load("db") fails BadInventory.not_an_inventory
  expect bytes_read() <= 1 << 16
}

test "make does without locks on ranges if the disk has none, but not if one fails"
    with Fs, Disk, FileInfo, FileControl = FakeDisk.new() {
  Fs.files["old"] = old_text.bytes
  reason: system.FsError = each(:unsupported, :invalid, :other)
  Disk.lock.answer_next(:failed(reason))
  options = MakeOptions { page_size: none, inventory: none }
  make("old", "old", "patch", options) catch io.Error(e) { expect e.reason == reason }
  expect Fs.files.has("patch") == (reason != :other)
}
