// Describes a new page as pieces of old pages, runs of zeros and fresh bytes. Here the old file is
// the one that the patch starts from, which for a repair is the vessel's (src/known_file.stet).
//
// The index finds the long runs. The gaps between those are then searched for short runs that moved
// as a neighbor did, or didn't move, which is what's left around a few edited fields.
import ./block_index { BlockIndex }
import ./cached_file { CachedFile }
import ./patch { PageSize, Piece, Source }

// A shorter run would take about as many bytes to describe as to send.
const min_run_size = 6

// Where a run's bytes come from. A shift is their place in the old file less their place in the
// new.
type Origin = zeros | shifted(Int)

// Part of the page that needn't be sent.
data Run { start: Int, end: Int, origin: Origin }

fn Run.size(self) -> Int { @end - @start }

data Page { start: Size, bytes: [u8] }

pub type Matcher {
  index: read BlockIndex,
  starting_file: CachedFile,
  page_size: PageSize,
  recent: Origin = :shifted(0),  // that of the last long run, which may be in an earlier page
}

pub fn Matcher.new(
  index: BlockIndex,
  take starting_file: CachedFile,
  page_size: PageSize,
) -> Matcher {
  Matcher { index, starting_file, page_size }
}

// Returns the pieces of the new page that begins at `start`.
pub fn Matcher.describe(edit self, start: Size, bytes: [u8]) -> List<Piece> {
  page = Page { start, bytes }
  var pieces = List<Piece>(), done = 0, before = @recent
  for run in @find_long_runs(page) {
    @add_gap(edit pieces, page, done, run.start, neighbors: [before, run.origin])
    @add_run(edit pieces, page, run)
    (done, before) = (run.end, run.origin)
  }

  @add_gap(edit pieces, page, done, bytes.size, neighbors: [before])
  pieces
}

// Returns them in order, with no overlaps.
fn Matcher.find_long_runs(edit self, page: Page) -> List<Run> {
  var runs = List<Run>(), from = 0
  while @index.next_hit(page.bytes, from) is some(hit) {
    // The index has one place for a block that's repeated, and another may match for longer.
    var best = Run { start: hit.at, end: hit.at, origin: :zeros }
    for origin in candidates([@recent, :shifted(hit.old_at - page.start - hit.at)]) {
      end = hit.at + @size_after(page, origin, hit.at, page.bytes.size)
      if end - hit.at < @index.block_size { continue }
      run = Run { start: hit.at - @size_before(page, origin, hit.at), end, origin }
      if run.size() > best.size() { best = run }
    }

    if best.size() == 0 {
      from = hit.at + 1
      continue
    }

    while runs.last() is some(last) and last.start >= best.start { _ = runs.pop() }
    if runs.last() is some(last) { best.start = max(best.start, last.end) }
    runs.push(best)
    from = best.end
    if best.origin != :zeros { @recent = best.origin }
  }

  runs
}

// The first of these wins a tie, so those that depend on no other page come first.
fn candidates(others: [Origin]) -> List<Origin> {
  var origins: List<Origin> = [:zeros, :shifted(0)]
  for origin in others { _ = origins.push_unique(origin) }
  origins
}

fn Matcher.add_gap(
  edit self,
  edit pieces: List<Piece>,
  page: Page,
  start: Int,
  end: Int,
  neighbors: [Origin],
) {
  origins = candidates(neighbors)
  var done = start, at = start
  while end - at >= min_run_size {
    var best = Run { start: at, end: at, origin: :zeros }
    for origin in origins {
      size = @size_after(page, origin, at, end)
      if size > best.size() { best = Run { start: at, end: at + size, origin } }
    }

    if best.size() < min_run_size {
      at += 1
      continue
    }

    if done < at { pieces.push(:fresh(page.bytes[done..at])) }
    @add_run(edit pieces, page, best)
    (done, at) = (best.end, best.end)
  }

  if done < end { pieces.push(:fresh(page.bytes[done..end])) }
}

// A run that crosses from one old page to the next becomes a piece of each.
fn Matcher.add_run(self, edit pieces: List<Piece>, page: Page, run: Run) {
  :shifted(shift) = run.origin else return pieces.push(:zeros(run.size()))
  var from = page.start + run.start + shift, left = run.size()
  while left > 0 {
    offset = from % @page_size
    size = min(left, @page_size - offset)
    pieces.push(:copied(Source { page: from / @page_size, offset, size }))
    from += size
    left -= size
  }
}

// How many of the page's bytes from `at` up to `end` can come from this origin.
inline fn Matcher.size_after(edit self, page: Page, origin: Origin, at: Int, end: Int) -> Int {
  bytes = page.bytes[at..end]
  match origin {
    :zeros => bytes.find_where(byte => byte != 0) else bytes.size
    :shifted(shift) => @starting_file.match_after(page.start + at + shift, bytes)
  }
}

// The same, for the bytes just before `at`.
fn Matcher.size_before(edit self, page: Page, origin: Origin, at: Int) -> Int {
  bytes = page.bytes[..at]
  match origin {
    :zeros => at - 1 - (bytes.find_last_where(byte => byte != 0) else -1)
    :shifted(shift) => @starting_file.match_before(page.start + at + shift, bytes)
  }
}
