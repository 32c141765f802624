// The hot loop, which runs the operations that need only one frame's registers and the slots.

import ./cells { Cell, SlotTexts, StackTexts, window_size }
import ./ops
import ./texts { Held }

// Returns the position of the first operation that it leaves to the machine: a call, a return, an
// import that isn't linked, an empty slot or a fault. The registers are those from `base`.
pub inline fn run(
  code: [u8],
  start: Size,
  long_texts: [Frozen<Text>],
  base: Size,
  edit tags: [u8],
  edit numbers: [Int],
  edit stack_texts: StackTexts,
  edit slots: [u8],
  edit slot_texts: SlotTexts,
) -> Size {
  require tags.size == window_size, numbers.size == window_size

  var at = start
  loop {
    op = code[at..at + 8]
    (to, a, b) = (op[1], op[2], op[3])
    match op[0] {
      ops.nil => {
        tags[to] = cells.nil
        at += 2
      }
      ops.false_ | ops.true_ => {
        (tags[to], numbers[to]) = (cells.bool, Int(op[0] == ops.true_))
        at += 2
      }
      ops.int => {
        (tags[to], numbers[to]) = (cells.int, Int(i32.wrap(op.load_le32(2))))
        at += 6
      }
      ops.wide_int => {
        (tags[to], numbers[to]) = (cells.int, Int.wrap(code.load_le64(at + 2)))
        at += 10
      }
      ops.text => {
        tags[to] = cells.text
        set_short(edit stack_texts, base + to, code[at + 3..], a)
        at += 3 + Int(a)
      }
      ops.long_text => {
        tags[to] = cells.text
        set_long(edit stack_texts, base + to, long_texts[ops.operand(op.load_le64(0))])
        at += 8
      }
      ops.load_function => {
        (tags[to], numbers[to]) = (cells.function, ops.operand(op.load_le64(0)))
        at += 8
      }
      ops.move => {
        tag = tags[a]
        (tags[to], numbers[to]) = (tag, numbers[a])
        if tag == cells.text { stack_texts.move(base + to, base + a) }
        at += 3
      }
      ops.load => {
        slot = slots[ops.operand(op.load_le64(0))..ops.operand(op.load_le64(0)) + ops.slot_size]
        (tag, number) = (slot[0], Int.wrap(slot.load_le64(1)))
        if tag == cells.empty { return at }
        (tags[to], numbers[to]) = (tag, number)
        if tag == cells.text { load_text(edit stack_texts, base + to, slot_texts, number) }
        at += 8
      }
      ops.store => {
        (slot, tag) = (ops.operand(op.load_le64(0)), tags[to])
        var number = numbers[to]
        if (tag == cells.text) | (slots[slot] == cells.text) {
          position = if slots[slot] == cells.text {
            Int.wrap(slots.load_le64(slot + 1))
          } else {
            none
          }

          number =
            store_text(edit slot_texts, position, Cell { tag, number, at: base + to }, stack_texts)
        }

        slots.store_le64(slot + 1, u64.wrap(number))
        slots[slot] = tag
        at += 8
      }
      ops.add => {
        if not are_ints(tags[a], tags[b]) { return at }
        (tags[to], numbers[to]) = (cells.int, numbers[a].checked_add(numbers[b]) else return at)
        at += 4
      }
      ops.subtract => {
        if not are_ints(tags[a], tags[b]) { return at }
        (tags[to], numbers[to]) = (cells.int, numbers[a].checked_sub(numbers[b]) else return at)
        at += 4
      }
      ops.multiply => {
        if not are_ints(tags[a], tags[b]) { return at }
        (tags[to], numbers[to]) = (cells.int, numbers[a].checked_mul(numbers[b]) else return at)
        at += 4
      }
      ops.divide => {
        if not are_ints(tags[a], tags[b]) { return at }
        (tags[to], numbers[to]) = (cells.int, numbers[a].checked_div(numbers[b]) else return at)
        at += 4
      }
      ops.remainder => {
        divisor = numbers[b]
        if not are_ints(tags[a], tags[b]) or divisor == 0 { return at }

        // The lowest Int can't be divided by -1.
        (tags[to], numbers[to]) = (cells.int, if divisor == -1 { 0 } else { numbers[a] % divisor })
        at += 4
      }
      ops.less => {
        if not are_ints(tags[a], tags[b]) { return at }
        is_less = numbers[a] < numbers[b]
        (tags[to], numbers[to]) = (cells.bool, Int(is_less))
        at = after_comparison(code, at + 4, to, is_less)
      }
      ops.equal => {
        tag = tags[a]
        is_equal = if tag != tags[b] {
          false
        } else if tag == cells.text {
          same_text(stack_texts, base + a, base + b)
        } else {
          (numbers[a] == numbers[b]) | (tag == cells.nil)
        }

        (tags[to], numbers[to]) = (cells.bool, Int(is_equal))
        at = after_comparison(code, at + 4, to, is_equal)
      }
      ops.join => {
        stack_texts.join(
          base + to,
          Cell { tag: tags[a], number: numbers[a], at: base + a },
          Cell { tag: tags[b], number: numbers[b], at: base + b },
        )
        tags[to] = cells.text
        at += 4
      }
      ops.jump => at = ops.operand(op.load_le64(0))
      ops.jump_if => {
        if tags[to] != cells.bool { return at }
        at = if numbers[to] != 0 { ops.operand(op.load_le64(0)) } else { at + 8 }
      }
      ops.jump_unless => {
        if tags[to] != cells.bool { return at }
        at = if numbers[to] == 0 { ops.operand(op.load_le64(0)) } else { at + 8 }
      }
      else => return at
    }
  }
}

// A jump on a comparison's result usually comes next, and is made here to save dispatching it.
inline fn after_comparison(code: [u8], at: Size, result: u8, is_true: Bool) -> Size {
  word = code.load_le64(at)
  kind = u16.wrap(word) -% u16(ops.with_operand(ops.jump_if, result, 0))
  if kind > 1 { return at }
  if is_true == (kind == 0) { ops.operand(word) } else { at + 8 }
}

inline fn are_ints(a: u8, b: u8) -> Bool { a == cells.int and b == cells.int }

fn set_short(edit stack_texts: StackTexts, to: Size, padded: [u8], size: u8) {
  stack_texts.set(to, Held.of_padded(padded, size))
}

fn set_long(edit stack_texts: StackTexts, to: Size, content: Frozen<Text>) {
  stack_texts.set(to, :long(content))
}

fn load_text(edit stack_texts: StackTexts, to: Size, slot_texts: SlotTexts, position: Int) {
  stack_texts.set(to, slot_texts.get(position))
}

// Stores a text, or something else in place of the one at `position`. Returns the slot's number.
fn store_text(
  edit slot_texts: SlotTexts,
  position: Int?,
  source: Cell,
  stack_texts: StackTexts,
) -> Int {
  if source.tag == cells.text { return slot_texts.set(position, stack_texts.get(source.at)) }
  if position is some(replaced) { slot_texts.remove(replaced) }
  source.number
}

fn same_text(stack_texts: StackTexts, a: Size, b: Size) -> Bool {
  stack_texts.get(a).bytes() == stack_texts.get(b).bytes()
}
