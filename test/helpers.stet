// What the scripts and the benchmarks share. This has no main, so it isn't run as a script.

import cores

pub fn insist(holds: Bool, rule: Str) {
  if not holds { panic("broken: {rule}") }
}

// Returns each thread's result, in no set order. Unlike `cores.map`, this starts all the threads at
// once, however few cores there are.
pub fn on_threads<T: Copy + Owned, E: Copy>(
  threads: Size,
  work: concurrent fn(Size) -> T fails E,
) -> List<T> fails E {
  with Records = Filed<T> {} {
    cores.each(threads, thread => Records.file(work(thread)))
    Records<T>.all()
  }
}

port Records<T: Copy + Owned> {
  file(take record: T)
  all() -> List<T>
}

locked type Filed<T: Copy + Owned> { records: List<T> = [] }

Filed<T> is Records<T> {
  fn file(edit self, take record: T) { @records.push(record) }

  fn all(self) -> List<T> { @records }
}
