// Why `count_most_waiting` can count in one pass, from each page's last reader.
part of schedule

// How many of these steps' pages are last read by step `from` or a later one.
spec fn read_from(done: [Step], last_reader: Map<Size, Size>, from: Int) -> Int {
  done.count(step => last_reader.get(step.page) is some(last) and last >= from)
}

spec fn last_read_by(done: [Step], last_reader: Map<Size, Size>, reader: Int) -> Int {
  done.count(step => last_reader.get(step.page) is some(last) and last == reader)
}

proof fn one_more_is_built(done: [Step], last_reader: Map<Size, Size>, index: Int) {
  claim read_from(done, last_reader, index + 1)
    == read_from(done, last_reader, index) - last_read_by(done, last_reader, index)
}

proof fn counts_waiting(steps: [Step], last_reader: Map<Size, Size>, built: Int) {
  require are_last_readers(last_reader, steps), 0 <= built <= steps.size
  claim waiting(steps, built).size == read_from(steps[..built], last_reader, built)
}
