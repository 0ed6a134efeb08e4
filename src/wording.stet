// Words each refusal and failure for the user, with advice on what to do about it.
import codec
import ./clashes { InventoryClash, Protected }
import ./inventory { BadInventory }
import ./journals { Pending }
import ./locking { InUse }
import ./patch_file { Label, Reason, Refused }
import ./patch_format { Unreadable }
import ./schedule { Unworkable }
import ./summary
import ./survey { Refusal }

// A vessel may have no copy to restore. There's a record in the way whenever this is advised.
const or_repair = "or send an inventory ashore and apply the repair with --abandon"

pub const damaged_record =
  "the progress record is damaged, so restore the database and remove it, {or_repair}"

pub const wrong_result = "the database was changed during the patch, so restore it, {or_repair}"
pub const replaced = "the database was moved or replaced, so the patch is unfinished"

// Begins the message with the patch's name, if it has one.
pub fn about(patch: Label, message: Str) -> Text {
  match patch {
    :alone => message
    :named(name) => "{name}: {message}"
  }
}

fn name_of(patch: Label) -> Text {
  match patch {
    :alone => "the patch"
    :named(name) => name
  }
}

pub fn of_refused(refused: Refused) -> Text { about(refused.patch, of_reason(refused.reason)) }

fn of_reason(reason: Reason) -> Text {
  match reason {
    :unreadable(problem) => of_unreadable(problem)
    :unworkable(problem) => of_unworkable(problem)
    :name_taken(name) => "the patch is at {name}, which the progress record needs, so rename it"
    :surveyed(refusal) => of_refusal(refusal)
    :gap(needed, previous, given) => {
      "the patch is for a file of {summary.of_file(needed)}, "
        + "but it comes after {name_of(previous)}, which gives {summary.of_file(given)}"
    }
    :changed_since(stopped) =>
      "the database has changed since {name_of(stopped)} stopped, so restore it, {or_repair}"
  }
}

table of_unreadable(problem: Unreadable) -> Str {
  :not_a_patch => "this isn't a patch, or it's from another version of pagepatch"
  :damaged     => "the patch is damaged or incomplete, so send it again"
  :malformed   => "the patch is malformed"
}

table of_unworkable(problem: Unworkable) -> Str {
  :page_built_twice  => "the patch builds a page twice"
  :page_never_built  => "the patch leaves out a page that the old file doesn't have"
  :scratch_too_small => "the patch's steps don't fit in its scratch space"
}

fn of_refusal(refusal: Refusal) -> Text {
  match refusal {
    :different_file(found, expected) => {
      "the patch is for a file of {summary.of_file(expected)}, "
        + "but the database has {summary.of_file(found)}"
    }
    :false_patch => "the patch's steps don't give the file that it names"
    :other_patch(id) => "another patch is unfinished, whose SHA-256 is {codec.hex(id)}"
    :damaged_record => damaged_record
    :changed_since_record =>
      "the database has changed since the patch stopped, so restore it, {or_repair}"
    :hard_linked => "the database has a hard link, which would change too, so make that a copy"
    :no_space(needed, free) => {
      "the patch needs {needed.with_commas()} bytes of disk, but only {free.with_commas()} are free"
    }
  }
}

// A later patch couldn't start, for a reason that the user can put right.
pub fn of_obstacle(patch: Label, refusal: Refusal) -> Text {
  about(patch, "{of_refusal(refusal)}; mend that, and run it again")
}

pub fn of_change_before(patch: Label) -> Text {
  about(patch, "the database changed between two patches, so restore it, {or_repair}")
}

pub fn of_in_use(file: InUse) -> Text { "{file.name} is in use" }

pub fn of_unfinished(name: Str) -> Text {
  "{name} has an unfinished patch, so finish or repair it first"
}

// Opening a half-patched database would replay the journal onto it.
pub fn of_pending(pending: Pending) -> Text {
  if pending.is_patch_unfinished {
    "{pending.journal} holds changes, but a patch is unfinished, so move the journal away"
  } else {
    "{pending.journal} holds changes, so open and close the database in its own program"
  }
}

pub table of_bad_inventory(problem: BadInventory) -> Str {
  :not_an_inventory => "this isn't an inventory"
  :damaged          => "the inventory is damaged or incomplete, so send it again"
}

pub table of_replacing(protected: Protected) -> Str {
  :inventory(_)    => "the patch would replace the inventory"
  :edition(_)      => "the patch would replace one of the files that it compares"
  :standard_output => "the patch can't go to standard output, which gets the summary"
  :journals_of(_)  => "the patch would replace a journal of one of the files that it compares"
  :record_of(_)    => "the patch would replace the progress record of one of the files that it compares"
}

pub fn of_inventory_clash(clash: InventoryClash) -> Text {
  match clash {
    :exists => "the inventory's file already exists"
    :needed_name(name) => "the inventory would be at {name}, which the database needs"
  }
}
