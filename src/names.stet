// Asks where a file's name leads.
import file_details
import io

// Whether anything has this name, even a link to nothing or a loop of links.
pub fn exists(name: Path) -> Bool { if_valid(() => io.exists(name)) else false }

// Whether both names lead to one file that exists, as two hard links do.
pub fn leads_to(name: Path, file: Path) -> Bool {
  if_valid(() => io.is_same_file(file, name)) else false
}

// Whether `name` would lead to `file` once that was created.
pub fn would_lead_to(name: Path, file: Path) -> Bool {
  if_valid(() => {
    (target, place) = (file_details.resolve_link(name), file_details.resolve_link(file))
    io.is_within(place, target) and io.is_within(target, place)
  }) else false
}

pub fn leads_to_open(name: Path, file: io.File) -> Bool {
  if_valid(() => io.stat(name)) is some(some(found)) and found.is_same_file(file.stat())
}

// A name that's too long, or that goes through a loop of links, is invalid. It leads to no file, so
// that's an answer and not a failure. A database's name may leave no room for `-journal`.
fn if_valid<T>(look_up: fn() -> T fails io.Error) -> T? {
  look_up() catch io.Error { reason: :invalid, .. } { return none }
}
