// The registers of the calls in progress, and the texts that they hold.

import ./cells { Cell, Content, content_of, is_value, plain_value }
import ./texts { Held }
import ./value { Origin, Value }

// The stack always has this many registers from a frame's base, so a Register needs no range check.
pub const window_size = 256

// These registers have values, and those with texts have them in `texts`. The lists begin at
// `base`.
pub spec fn have_values(
  tags: [u8],
  numbers: [Int],
  count: Int,
  base: Int,
  texts: StackTexts,
  functions: Int,
) -> Bool {
  count <= tags.size and tags.size == numbers.size and every at in 0..count {
    is_value(tags[at], numbers[at], functions)
      and (tags[at] != cells.text or base + at < texts.held.size)
  }
}

// The registers of all the calls in progress. A nil's number is left over from anything.
pub type Stack {
  pub tags: List<u8> = [],
  pub numbers: List<Int> = [],
  pub texts: StackTexts = StackTexts {},
}

// By register. A text stays here until another replaces it, or if it's long, until it's swept.
pub type StackTexts {
  pub readonly held: List<Held> = [],
  long_end: Size = 0,  // This saves sweeping the calls that have no long text.
}
  claim @long_end <= @held.size and every at in @long_end..@held.size { @held[at] is :short(_) }

pub spec fn Stack.has_values(self, count: Int, functions: Int) -> Bool {
  have_values(@tags, @numbers, count, 0, @texts, functions)
}

// The register is in the stack, and if it has a text, that's there too.
pub spec fn Stack.can_read(self, at: Int) -> Bool {
  0 <= at < @tags.size
    and @tags.size == @numbers.size
    and (@tags[at] != cells.text or at < @texts.held.size)
}

pub fn Stack.new() -> Stack { Stack {} }

pub fn Stack.grow_to(edit self, size: Size) {
  @tags.grow_to(size, cells.nil)
  @numbers.grow_to(size, 0)
}

// Few calls have more registers than this, and filling a fixed count takes no loop. There's always
// room, since the stack goes on for `window_size` registers after a frame's top.
const cleared_at_once = 32

// Sets the registers to nil, and perhaps some of the unused ones after them.
pub inline fn Stack.clear(edit self, first: Size, end: Size) {
  claim every at in first..end { @tags[at] == cells.nil }
  claim @tags.size == old @tags.size and every at in 0..first { @tags[at] == (old @tags)[at] }

  @tags[first..first + cleared_at_once].fill(cells.nil)
  if end - first > cleared_at_once { @tags[first..end].fill(cells.nil) }
}

pub inline fn Stack.sweep(edit self, base: Size, top: Size) {
  if @texts.long_end > base { @texts.sweep(base, @tags[base..top]) }
}

pub inline fn Stack.get(self, at: Size, origin: Origin) -> Value {
  if @tags[at] == cells.text {
    :text(@texts.held[at].shared())
  } else {
    plain_value(@tags[at], @numbers[at], origin)
  }
}

pub inline fn Stack.set(edit self, at: Size, value: Value) {
  if value is :text(content) { @texts.set(at, Held.of(content)) }
  (@tags[at], @numbers[at]) = cells.tag_and_number(value)
}

pub inline fn Stack.move(edit self, to: Size, source: Size) {
  tag = @tags[source]
  (@tags[to], @numbers[to]) = (tag, @numbers[source])
  if tag == cells.text { @texts.move(to, source) }
}

// Most calls have one or two arguments, which aren't worth starting a loop for.
pub inline fn Stack.move_arguments(edit self, to: Size, source: Size, count: Size) {
  proved require source + count <= to, to + count <= @tags.size
  proved require every at in source..source + count { @can_read(at) }
  claim never panics
  claim has_moved(old self, self, to, source, count)

  if count > 0 { @move(to, source) }
  if count > 1 { @move(to + 1, source + 1) }
  if count > 2 { @move_many(to + 2, source + 2, count - 2) }
}

spec fn has_moved(before: Stack, after: Stack, to: Int, source: Int, count: Int) -> Bool {
  after.tags.size == before.tags.size
    and after.numbers.size == before.numbers.size
    and after.texts.held.size >= before.texts.held.size
    and every at in 0..after.tags.size {
      from = if to <= at < to + count { source + at - to } else { at }
      after.tags.get(at) == before.tags.get(from)
        and after.numbers.get(at) == before.numbers.get(from)
        and (from == at or after.can_read(at))
    }
}

fn Stack.move_many(edit self, to: Size, source: Size, count: Size) {
  proved require count > 0, source + count <= to, to + count <= @tags.size
  proved require every at in source..source + count { @can_read(at) }
  claim never panics
  claim has_moved(old self, self, to, source, count)

  @tags.copy_items(source, to, count)
  @numbers.copy_items(source, to, count)
  for offset in 0..count {
    if @tags[to + offset] == cells.text { @texts.move(to + offset, source + offset) }
  }
}

pub inline fn StackTexts.get(self, at: Size) -> read Held { @held[at] }

pub inline fn StackTexts.set(edit self, at: Size, take content: Held) {
  claim @held.size == max(old @held.size, at + 1)

  if at >= @held.size { @held.grow_to(at + 1, texts.empty) }
  if content is :long(_) { @long_end = max(@long_end, at + 1) }
  @held[at] = content
}

pub fn StackTexts.move(edit self, to: Size, source: Size) { @set(to, @held[source]) }

pub spec fn StackTexts.can_show(self, cell: Cell) -> Bool {
  (cell.tag != cells.text or cell.at < @held.size)
    and (cell.tag != cells.function or 0 <= cell.number <= Size.largest())
}

// Lets go of the texts of the calls that have ended, whose registers were those from `first` on.
pub inline fn StackTexts.release(edit self, first: Size) {
  if @long_end > first { @sweep(first, []) }
}

// Lets go of each long text from `base` on that can't be read. `tags` begin there, and cover the
// innermost call's registers. It's done before each call and each long join, since only those bring
// in another text, and so overwriting a text can cost nothing.
pub fn StackTexts.sweep(edit self, base: Size, tags: [u8]) {
  claim never panics
  claim @held.size == old @held.size
  claim every at, held in @held {
    if at < base or tags.get(at - base) == cells.text {
      identical(held, (old @held)[at])
    } else {
      held is :short(_)
    }
  }

  var end = min(base, @long_end)
  for at in base..@long_end {
    if @held[at] is :short(_) { continue }
    if tags.get(at - base) == cells.text { end = at + 1 } else { @held[at] = texts.empty }
  }

  @long_end = end
}

pub spec fn in_register(cell: Cell, texts: StackTexts) -> Content {
  content_of(cell.tag, cell.number, texts.held.get(cell.at))
}
