// Asks the processor for memory that's about to be read. engine/prefetching.stet says why.

// The processor fetches this many bytes at a time.
pub const line_size = 64

// Fetches the items from `first` up to `end`, which have `item_size` bytes each. It always asks for
// `lines` lines, repeating the last, so that there's no branch to guess. Each caller asks for
// enough to cover a typical module of bench/application. The rest of a larger one is fetched as
// it's read.
pub inline fn prefetch<T: Any>(items: [T], first: Int, end: Int, item_size: ItemSize, lines: Int) {
  for line in 0..lines {
    items.prefetch(min(first + line * (line_size / item_size), end - 1))
  }
}

pub type ItemSize = Int where 1 <= it <= line_size
