// Looks over several patches before any of them is applied, so that a refusal still changes
// nothing, and finds how far along them the database is. It only reads.
import io
import ./patch { ContentId }
import ./patch_file { LoadedPatch, Refused }
import ./preview { Preview }
import ./progress
import ./reading
import ./space { Holes }
import ./survey { Refusal }

// Returns the index of the first patch to apply. The earlier ones have nothing left to do.
pub fn plan(database: io.File, path: Path, patches: [LoadedPatch], abandon: Bool) -> Size {
  require patches.size > 0

  claim never uses files except [files.read]
  claim if succeeds { result < patches.size }

  // No patch is for another file than the one that the patch before it leaves.
  claim if succeeds {
    every at in 1..patches.size {
      left = patches[at - 1].schedule.patch.new_file
      left == patches[at].schedule.patch.old_file or left == patches[at].schedule.patch.new_file
    }
  }

  // Each later patch that has work to do has been previewed, and gave its new file.
  claim if succeeds {
    every at in result + 1..patches.size {
      goal = patches[at].schedule.patch.new_file
      goal == patches[at - 1].schedule.patch.new_file or Preview.content_id returned goal
    }
  }

  // `applying.apply` makes one patch's checks for itself.
  if patches.size == 1 { return 0 }

  // If none of them fits the database, the first one's survey says why, whatever follows it.
  fitting = find_fitting(database, path, patches)
  if fitting is none { _ = patches[0].survey(database, path, abandon) }
  for at in 1..patches.size { refuse_gap(patches[at - 1], patches[at]) }

  first = fitting else 0
  check_from(first, database, path, patches, abandon)
  first
}

fn refuse_gap(previous: LoadedPatch, next: LoadedPatch) {
  if fits(next, previous.new_file()) { return }
  fail Refused {
    patch: next.label,
    reason: :gap(needed: next.old_file(), previous: previous.label, given: previous.new_file()),
  }
}

// Makes the refusals that each patch's own survey would, if the ones before it had been applied.
fn check_from(first: Size, database: io.File, path: Path, patches: [LoadedPatch], abandon: Bool) {
  schedule = patches[first].schedule
  start = patches[first].survey(database, path, abandon)

  var outcome = Preview(), holes = Holes()
  match start {
    :already_new => {}
    :from_old_file => outcome.add(schedule)
    :from_record(record) => outcome.add(schedule, record.built, record.pages)
  }

  // The first patch's survey has checked its own space, but the holes that it fills will have taken
  // disk by the time a later one starts.
  if start is not :already_new { holes.add(database, database.size(), schedule) }

  for at in first + 1..patches.size {
    later = patches[at]
    if later.new_file() == patches[at - 1].new_file() { continue }

    outcome.add(later.schedule)
    {
      if outcome.content_id(database) != later.new_file() { fail Refusal.false_patch }
      survey.refuse_hard_link(database)
      size = database.size()
      holes.add(database, size, later.schedule)
      survey.refuse_want_of_space(database, space.needed(path, size, later.schedule, holes))
    } catch Refusal(refusal) {
      fail later.refused(refusal)
    }
  }
}

// Whether the patch starts from this file, or has nothing to do to it.
fn fits(patch: LoadedPatch, file: ContentId) -> Bool {
  file == patch.old_file() or file == patch.new_file()
}

// Returns the index of the patch to begin with, or none if no patch fits the database.
fn find_fitting(database: io.File, path: Path, patches: [LoadedPatch]) -> Size? {
  // Whether a record may be given up is for the survey to say.
  saved = progress.load(path) catch progress.Damaged(_) { none }
  stopped = patches.find_where(patch => saved?.patch == patch.id)

  // The record comes first, since a half-patched file can be the same as another edition.
  if saved is some(record) and stopped is some(at) {
    if survey.resumes(database, patches[at].schedule, record) { return at }
  }

  found = reading.content_id(database, database.size())
  if stopped is some(at) and fits(patches[at], found) { return at }

  fitting = patches.find_where(patch => fits(patch, found))
  if fitting is none and stopped is some(at) and at > 0 {
    fail Refused { patch: patches[0].label, reason: :changed_since(patches[at].label) }
  }

  fitting
}
