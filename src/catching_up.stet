// Applies a command's patches one after another, once src/chain.stet has looked them over. A single
// patch is a list of one.
import io
import system { Stdout }
import ./applying
import ./location { Location }
import ./patch_file { Label, LoadedPatch, Refused }
import ./progress
import ./reading
import ./survey { Refusal }
import ./wording

// A patch couldn't start, but it's too late to refuse it, since an earlier one has been applied.
pub data Interrupted { patch: Label, refusal: Refusal }

// Applies the patch at `first` and those after it, and prints a line for every patch.
pub fn apply_from(
  first: Size,
  database: io.File,
  location: Location,
  patches: [LoadedPatch],
  abandon: Bool,
) {
  proved require first < patches.size

  // They're applied in order, and none is left out.
  claim before applying.apply(_, _, schedule, id, _) {
    patches.get(first + applying.apply.calls.size) is some(patch)
      and identical((patch.schedule, patch.id), (schedule, id))
  }

  claim if succeeds {
    applying.apply returned _ and applying.apply.calls.size == patches.size - first
  }

  // It only succeeds if the database, as it last read it, was the last patch's new file, and no
  // record is left.
  claim if succeeds {
    last reading.content_id returned found
      and found == patches[patches.size - 1].schedule.patch.new_file
  }

  claim if succeeds {
    progress.remove returned _
      and after progress.save(_, _) returned _ { progress.remove returned _ }
  }

  claim if fails Refused(_) {
    applying.carry_on never called and applying.finish never called
  }

  for at in first..patches.size {
    patch = patches[at]
    outcome = applying.apply(
      database, location, patch.schedule, patch.id, abandon,
    ) catch Refusal(refusal) {
      if at > first { fail Interrupted { patch: patch.label, refusal } }
      fail patch.refused(refusal)
    }

    // A refusal prints nothing, so these lines have waited until now.
    if at == first {
      for done in patches[..first] { print_outcome(done.label, :already_new) }
    }

    print_outcome(patch.label, outcome)
  }
}

fn print_outcome(patch: Label, outcome: applying.Outcome) {
  line = wording.about(patch, match outcome {
    :already_new => "already up to date\n"
    :patched => "patched\n"
  })

  Stdout.write(system.raw_name_bytes(line))  // The name needn't be UTF-8.
  _ = Stdout.flush()                         // The next patch may take minutes.
}
