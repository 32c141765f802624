// Asks the processor to fetch the items from `first` up to `end`, `step` of which fill a cache
// line. It asks for at most `lines` + 1 lines, and always as many, so that there's no branch to
// guess.
pub inline fn prefetch<T: Any>(items: [T], first: Int, end: Int, step: Int, lines: Int) {
  for line in 0..=lines { items.prefetch(min(first + line * step, end - 1)) }
}
