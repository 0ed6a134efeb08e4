// Orders the steps so that a page is read before it's overwritten, and breaks the cycles that make
// that impossible.
//
// Each knot of steps that depend on one another (a strongly connected component) is untangled by
// itself, after every step outside it that reads its pages. When all of a knot's remaining pages
// still have readers, one is built anyway, and waits in scratch space. When too many wait, the one
// with the least left to read is written, and its remaining readers get those bytes in the patch.
//
// The cheapest order is NP-hard to find, so this is a heuristic. Safety doesn't rest on it, since
// the schedule checks the result.
import graph
import ./patch { Piece, Source, Step }

// One step reads this many bytes from the page of another. `step` is the one at the far end.
data Edge { step: Size, bytes: Int }

type State = unbuilt | waiting | written

type Node {
  sources: List<Edge> = [],
  readers: List<Edge> = [],
  demand: Int = 0,  // how many bytes unbuilt steps still read from this step's page
  supply: Int = 0,  // how many bytes this step reads from pages that haven't been written
  state: State = :unbuilt,
}

// Of the unbuilt steps, the one with the lowest rank is built next. A page that nobody needs is
// free. Otherwise the best step is the one that saves the most bytes for the fewest that it puts at
// risk.
fn Node.rank(self) -> Int {
  if @demand == 0 { Int.min_value() } else { @demand - @supply }
}

// A step gets a new entry whenever its key changes, and the old one is skipped when it's popped.
data Entry { key: Int, step: Size }

fn is_lower(a: Entry, b: Entry) -> Bool { (a.key, a.step) < (b.key, b.step) }

type Planner {
  nodes: List<Node>,
  unbuilt: Heap<Entry> = Heap(),  // by rank
  waiting: Heap<Entry> = Heap(),  // by demand
  waiting_count: Int = 0,
  order: List<Size> = [],
  // The steps whose pages were written early, and how many steps had been built by then.
  evicted: Map<Size, Size> = Map(),
}

// Returns the steps in an order in which at most `max_waiting` pages wait at once. Where that takes
// an early overwrite, the later pieces from that page become fresh bytes, which `read_old`
// supplies.
pub fn arrange<E>(
  take steps: List<Step>,
  max_waiting: Size,
  read_old: fn(Source) -> List<u8> fails E,
) -> List<Step> {
  sources = find_sources(steps)
  knots = graph.Graph
    .of(sources, (edit targets, edges) => for edge in edges { targets.add(edge.step) })
    .reversed()
    .strongly_connected_components()

  var planner = Planner(sources, knots)
  for knot in 0..knots.count { planner.untangle(knots.members(knot), max_waiting) }

  var gone_from = Map<Size, Size>(), arranged = List<Step>()
  for step, position in planner.evicted { gone_from[steps[step].page] = position }
  for position, step in planner.order {
    var pieces = List<Piece>()
    for piece in replace(edit steps[step].pieces, []) {
      if piece is :copied(source)
          and gone_from.get(source.page) is some(from)
          and from <= position {
        add_fresh(edit pieces, read_old(source))
      } else if piece is :fresh(bytes) {
        add_fresh(edit pieces, bytes)
      } else {
        pieces.push(piece)
      }
    }

    arranged.push(Step { page: steps[step].page, pieces })
  }

  arranged
}

// Joins neighboring runs of fresh bytes, so that the patch has one header for them.
fn add_fresh(edit pieces: List<Piece>, bytes: [u8]) {
  if pieces.size > 0 {
    if edit pieces[pieces.size - 1] is :fresh(earlier) { return earlier.extend(bytes) }
  }

  pieces.push(:fresh(bytes))
}

// For each step, the other steps whose pages it reads.
fn find_sources(steps: [Step]) -> List<List<Edge>> {
  var step_of = Map<Size, Size>(), bytes_from = Map<Size, Int>()
  for index, step in steps { step_of[step.page] = index }

  steps.map(step => {
    bytes_from.clear()
    for piece in step.pieces {
      if piece is :copied(source) and source.page != step.page {
        if step_of.get(source.page) is some(other) {
          bytes_from.get_or_insert(other, 0) += source.size
        }
      }
    }

    bytes_from.map((other, bytes) => Edge { step: other, bytes })
  })
}

// Keeps only the edges inside a knot, since the order of the knots satisfies the others.
fn Planner.new(sources: [List<Edge>], knots: graph.Components) -> Planner {
  var nodes = List.filled(sources.size, Node {})
  for reader, edges in sources {
    for edge in edges {
      if knots.labels[edge.step] != knots.labels[reader] { continue }
      nodes[reader].sources.push(edge)
      nodes[reader].supply += edge.bytes
      nodes[edge.step].readers.push(Edge { step: reader, bytes: edge.bytes })
      nodes[edge.step].demand += edge.bytes
    }
  }

  Planner { nodes }
}

fn Planner.untangle(edit self, knot: [u32], max_waiting: Size) {
  for step in knot { @requeue(step) }
  while @unbuilt.pop(is_lower) is some(entry) {
    if @nodes[entry.step].state != :unbuilt or @nodes[entry.step].rank() != entry.key { continue }
    @build(entry.step)
    if @waiting_count > max_waiting { @evict(@pop_cheapest_waiting()) }
  }

  @waiting.clear()
}

// Puts a step where it belongs, after a change to its node.
fn Planner.requeue(edit self, step: Size) {
  edit node = @nodes[step]
  match node.state {
    :unbuilt => @unbuilt.push(Entry { key: node.rank(), step }, is_lower)
    :waiting if node.demand > 0 => @waiting.push(Entry { key: node.demand, step }, is_lower)
    :waiting => {
      node.state = :written
      @waiting_count -= 1
    }
    :written => {}
  }
}

fn Planner.build(edit self, step: Size) {
  @order.push(step)
  @nodes[step].state = :waiting
  @waiting_count += 1
  @requeue(step)

  for source in replace(edit @nodes[step].sources, []) {
    @nodes[source.step].demand -= source.bytes
    @requeue(source.step)
  }
}

// Demand only falls, so a step's current entry is popped before its old ones.
fn Planner.pop_cheapest_waiting(edit self) -> Size {
  loop {
    entry = @waiting.pop(is_lower) else panic("every waiting page has an entry")
    if @nodes[entry.step].state == :waiting { return entry.step }
  }
}

fn Planner.evict(edit self, step: Size) {
  @nodes[step].state = :written
  @waiting_count -= 1
  @evicted[step] = @order.size

  for reader in replace(edit @nodes[step].readers, []) {
    @nodes[reader.step].supply -= reader.bytes
    if @nodes[reader.step].state == :unbuilt { @requeue(reader.step) }
  }
}
