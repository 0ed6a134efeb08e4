// Looks over several patches before any of them is applied, so that a refusal still changes
// nothing, and finds how far along them the database is. It only reads.
import io
import ./patch { Digest, Fingerprint }
import ./preview { Preview }
import ./progress
import ./reading
import ./schedule { Schedule }
import ./survey { Holes, Refusal, Start }

// One of the patches. `id` is the SHA-256 of its file.
pub data Link { schedule: Schedule, id: Digest }

// Why the patches can't be applied. Each number is a patch's place among them.
pub type Blocked =
  | refused(Size, Refusal)
  | gap_before(Size)     // That patch doesn't fit the new file of the one before.
  | changed_since(Size)  // That patch stopped, and now none of them fits the database.

// Returns the place of the first patch to apply. The earlier ones have nothing left to do.
pub fn plan(database: io.File, path: Path, links: [Link], abandon: Bool) -> Size {
  require links.size > 0

  claim never uses files except [files.read]
  claim if succeeds { result < links.size }

  // No patch is for another file than the one that the patch before it leaves.
  claim if succeeds {
    every at in 1..links.size {
      left = links[at - 1].schedule.patch.new_file
      left == links[at].schedule.patch.old_file or left == links[at].schedule.patch.new_file
    }
  }

  // Each later patch that has work to do has been previewed, and gave its new file.
  claim if succeeds {
    every at in result + 1..links.size {
      goal = links[at].schedule.patch.new_file
      goal == links[at - 1].schedule.patch.new_file or Preview.fingerprint returned goal
    }
  }

  // `applying.apply` makes one patch's checks for itself.
  if links.size == 1 { return 0 }

  // If none of them fits the database, the first one's survey says why, whatever follows it.
  place = find_place(database, path, links)
  if place is none { _ = survey_of(0, database, path, links, abandon) }
  for at in 1..links.size {
    if not links[at].fits(links[at - 1].new_file()) { fail Blocked.gap_before(at) }
  }

  first = place else 0
  check_from(first, database, path, links, abandon)
  first
}

fn survey_of(at: Size, database: io.File, path: Path, links: [Link], abandon: Bool) -> Start {
  survey.survey(database, path, links[at].schedule, links[at].id, abandon) catch Refusal(refusal) {
    fail Blocked.refused(at, refusal)
  }
}

// Makes the refusals that each patch's own survey would, if the ones before it had been applied.
fn check_from(first: Size, database: io.File, path: Path, links: [Link], abandon: Bool) {
  link = links[first]
  start = survey_of(first, database, path, links, abandon)

  var outcome = Preview(), holes = Holes()
  match start {
    :already_new => {}
    :from_old_file => outcome.add(link.schedule)
    :from_record(record) => outcome.add(link.schedule, record.built, record.pages)
  }

  if start is not :already_new { _ = holes.count(database, database.size(), link.schedule) }
  for at in first + 1..links.size {
    later = links[at]
    if later.new_file() == links[at - 1].new_file() { continue }

    outcome.add(later.schedule)
    {
      if outcome.fingerprint(database) != later.new_file() { fail Refusal.false_patch }
      survey.refuse_hard_link(database)
      survey.check_space(database, path, database.size(), later.schedule, edit holes)
    } catch Refusal(refusal) {
      fail Blocked.refused(at, refusal)
    }
  }
}

pub fn Link.old_file(self) -> Fingerprint { @schedule.patch.old_file }
pub fn Link.new_file(self) -> Fingerprint { @schedule.patch.new_file }

// Whether the patch starts from this file, or has nothing to do to it.
fn Link.fits(self, file: Fingerprint) -> Bool { file == @old_file() or file == @new_file() }

// Returns none if no patch fits the database.
fn find_place(database: io.File, path: Path, links: [Link]) -> Size? {
  // Whether a record may be given up is for the survey to say.
  saved = progress.load(path) catch progress.Damaged(_) { none }
  stopped = links.find_where(link => saved?.patch == link.id)

  // The record comes first, since a half-patched file can be the same as another edition.
  if saved is some(record) and stopped is some(at) {
    if survey.resumes(database, links[at].schedule, record) { return at }
  }

  found = reading.fingerprint(database, database.size())
  if stopped is some(at) and links[at].fits(found) { return at }

  place = links.find_where(link => link.fits(found))
  if place is none and stopped is some(at) and at > 0 { fail Blocked.changed_since(at) }
  place
}
