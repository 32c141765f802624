// The hot loop, which runs the operations that need only one frame's registers and the slots.

import ./cells { Cell }
import ./joining { Joiner }
import ./layout { Limits, Mark, is_op, is_runnable, op_at, stays_in_tables }
import ./ops
import ./slots {
  SlotTexts, are_slots, in_slot, is_slot, others_are_kept, slot_is_sound, stay_filled, store_plain,
  store_text,
}
import ./stack { StackTexts, have_values, in_register, window_size }
import ./texts { Held }
import ./value { StepCount }

// What the machine knows for the hot loop's proof.
pub spec data Known { marks: List<Mark>, frame_size: Int, limits: Limits }

pub spec fn is_left_to_machine(opcode: u8) -> Bool {
  opcode is ops.call | ops.ret | ops.throw | ops.load_import | ops.load | ops.jump | ops.jump_if
    | ops.jump_unless | ops.add..=ops.less | ops.join
}

// A jump with nothing wrong with it. `tag` is that of the register that it names.
pub spec fn is_sound_jump(opcode: u8, tag: u8) -> Bool {
  opcode == ops.jump or (opcode is ops.jump_if | ops.jump_unless and tag == cells.bool)
}

// Returns the position of the first operation that it leaves to the machine: a call, a return, an
// import that isn't linked, an empty slot, a fault or a jump back that there's no step left for.
// The registers are those from `base`.
pub inline fn run(
  code: [u8],
  start: Size,
  long_texts: [Frozen<Text>],
  base: Size,
  edit tags: [u8],
  edit numbers: [Int],
  edit stack_texts: StackTexts,
  edit slots: [u8],
  edit slot_texts: SlotTexts,
  edit joiner: Joiner,
  edit steps_left: StepCount,
  known: ProofOnly<Known>,
) -> Size {
  require tags.size == window_size, numbers.size == window_size

  spec registers = min(known.frame_size, window_size)
  spec functions = known.limits.functions

  proved require is_runnable(code, known.marks, long_texts.size),
    stays_in_tables(code, known.marks, known.limits)
  proved require is_op(known.marks, start, known.frame_size), base <= 1 << 48
  proved require have_values(tags, numbers, registers, base, stack_texts, functions)
  proved require slots.size == known.limits.slot_bytes, are_slots(slots, slot_texts, functions)
  claim never panics
  claim is_op(known.marks, result, known.frame_size)
  claim have_values(tags, numbers, registers, base, stack_texts, functions)
  claim stack_texts.held.size >= old stack_texts.held.size
  claim are_slots(slots, slot_texts, functions) and stay_filled(old slots, slots)

  // It only stops where the machine has something to do.
  claim is_left_to_machine(code[result])
  claim if code[result] == ops.load { slots[op_at(code, result).operand] == cells.empty }
  claim if is_sound_jump(code[result], tags[code[result + 1]]) {
    steps_left == 0 and op_at(code, result).operand <= result
  }

  // It can't get back to where it has been without using a step.
  claim terminates
  claim steps_left < old steps_left or (steps_left == old steps_left and result >= start)

  var at = start
  loop {
    decreases (steps_left, code.size - at)
    invariant steps_left < old steps_left or (steps_left == old steps_left and at >= start)
    invariant is_op(known.marks, at, known.frame_size)
    invariant have_values(tags, numbers, registers, base, stack_texts, functions)
    invariant stack_texts.held.size >= old stack_texts.held.size
    invariant are_slots(slots, slot_texts, functions) and stay_filled(old slots, slots)

    prove layout.can_run(op_at(code, at), at, known.frame_size, known.marks, long_texts.size)
    prove layout.is_in_tables(op_at(code, at), known.limits)
    op = code[at..at + 8]
    prove op.load_le64(0) == code.load_le64(at)
    (to, a, b) = (op[1], op[2], op[3])
    match op[0] {
      ops.nil => {
        tags[to] = cells.nil
        at += 2
      }
      ops.false_ | ops.true_ => {
        (tags[to], numbers[to]) = (cells.bool, Int(op[0] == ops.true_))
        at += 2
      }
      ops.int => {
        (tags[to], numbers[to]) = (cells.int, Int(i32.wrap(op.load_le32(2))))
        at += 6
      }
      ops.wide_int => {
        (tags[to], numbers[to]) = (cells.int, Int.wrap(code.load_le64(at + 2)))
        at += 10
      }
      ops.text => {
        tags[to] = cells.text
        set_short(edit stack_texts, base + to, code[at + 3..], a)
        at += 3 + Int(a)
      }
      ops.long_text => {
        tags[to] = cells.text
        set_long(edit stack_texts, base + to, long_texts[ops.operand(op.load_le64(0))])
        at += 8
      }
      ops.load_function => {
        (tags[to], numbers[to]) = (cells.function, ops.operand(op.load_le64(0)))
        at += 8
      }
      ops.move => {
        tag = tags[a]
        (tags[to], numbers[to]) = (tag, numbers[a])
        if tag == cells.text { stack_texts.move(base + to, base + a) }
        at += 3
      }
      ops.load => {
        slot = ops.operand(op.load_le64(0))
        prove slot_is_sound(slots, slot, slot_texts.held.size, functions)
        if not load(slots, slot_texts, slot, edit tags, edit numbers, edit stack_texts, base, to) {
          return at
        }

        at += 8
      }
      ops.store => {
        source = cell_at(tags, numbers, base, to)
        store(
          edit slots,
          edit slot_texts,
          ops.operand(op.load_le64(0)),
          source,
          stack_texts,
          proof_only(functions),
        )
        at += 8
      }
      ops.add => {
        if not are_ints(tags[a], tags[b]) { return at }
        (tags[to], numbers[to]) = (cells.int, numbers[a].checked_add(numbers[b]) else return at)
        at += 4
      }
      ops.subtract => {
        if not are_ints(tags[a], tags[b]) { return at }
        (tags[to], numbers[to]) = (cells.int, numbers[a].checked_sub(numbers[b]) else return at)
        at += 4
      }
      ops.multiply => {
        if not are_ints(tags[a], tags[b]) { return at }
        (tags[to], numbers[to]) = (cells.int, numbers[a].checked_mul(numbers[b]) else return at)
        at += 4
      }
      ops.divide => {
        if not are_ints(tags[a], tags[b]) { return at }
        (tags[to], numbers[to]) = (cells.int, numbers[a].checked_div(numbers[b]) else return at)
        at += 4
      }
      ops.remainder => {
        divisor = numbers[b]
        if not are_ints(tags[a], tags[b]) or divisor == 0 { return at }

        // The lowest Int can't be divided by -1.
        (tags[to], numbers[to]) = (cells.int, if divisor == -1 { 0 } else { numbers[a] % divisor })
        at += 4
      }
      ops.less => {
        if not are_ints(tags[a], tags[b]) { return at }
        is_less = numbers[a] < numbers[b]
        (tags[to], numbers[to]) = (cells.bool, Int(is_less))
        at = after_comparison(code, at + 4, to, is_less, edit steps_left)
      }
      ops.equal => {
        tag = tags[a]
        is_equal = if tag != tags[b] {
          false
        } else if tag == cells.text {
          same_text(stack_texts, base + a, base + b)
        } else {
          (numbers[a] == numbers[b]) | (tag == cells.nil)
        }

        (tags[to], numbers[to]) = (cells.bool, Int(is_equal))
        at = after_comparison(code, at + 4, to, is_equal, edit steps_left)
      }
      ops.join => {
        if not join(edit joiner, edit stack_texts, tags, numbers, base, to, a, b) { return at }
        tags[to] = cells.text
        at += 4
      }
      ops.jump => at = jump(at, op.load_le64(0), edit steps_left) else return at
      ops.jump_if => {
        if tags[to] != cells.bool { return at }
        at = if numbers[to] != 0 {
          jump(at, op.load_le64(0), edit steps_left) else return at
        } else {
          at + 8
        }
      }
      ops.jump_unless => {
        if tags[to] != cells.bool { return at }
        at = if numbers[to] == 0 {
          jump(at, op.load_le64(0), edit steps_left) else return at
        } else {
          at + 8
        }
      }
      else => return at
    }
  }
}

// Returns false if the slot is empty.
inline fn load(
  slots: [u8],
  slot_texts: SlotTexts,
  slot: Size,
  edit tags: [u8],
  edit numbers: [Int],
  edit stack_texts: StackTexts,
  base: Size,
  to: u8,
) -> Bool {
  proved require is_slot(slots, slot),
    base <= 1 << 48,
    tags.size == window_size,
    numbers.size == window_size

  // A load gives what the variable holds now, and never gives anything if that's nothing.
  claim result == (slots[slot] != cells.empty)
  claim if result {
    in_register(Cell { tag: tags[to], number: numbers[to], at: base + to }, stack_texts)
      == in_slot(slots, slot_texts, slot)
  }

  bytes = slots[slot..slot + ops.slot_size]
  prove bytes.load_le64(1) == slots.load_le64(slot + 1)
  (tag, number) = (bytes[0], Int.wrap(bytes.load_le64(1)))
  if tag == cells.empty { return false }
  (tags[to], numbers[to]) = (tag, number)
  if tag == cells.text { load_text(edit stack_texts, base + to, slot_texts, number) }
  true
}

inline fn store(
  edit slots: [u8],
  edit slot_texts: SlotTexts,
  slot: Size,
  source: Cell,
  stack_texts: StackTexts,
  functions: ProofOnly<Int>,
) {
  proved require are_slots(slots, slot_texts, functions), is_slot(slots, slot)
  proved require cells.is_value(source.tag, source.number, functions), stack_texts.can_show(source)
  claim never panics
  claim are_slots(slots, slot_texts, functions) and stay_filled(old slots, slots)

  // A store changes that variable to the register's value, and changes no other.
  claim in_slot(slots, slot_texts, slot) == in_register(source, stack_texts)
  claim others_are_kept(old slots, old slot_texts, slots, slot_texts, slot)

  if source.tag == cells.text {
    store_text(edit slots, edit slot_texts, slot, stack_texts.get(source.at), functions)
  } else {
    store_plain(edit slots, edit slot_texts, slot, source.tag, source.number, functions)
  }
}

// Takes the jump at `at`, and returns its target, or none if it needs a step and there's none left.
inline fn jump(at: Size, word: u64, edit steps_left: StepCount) -> Size? {
  spec goes_back = layout.op_of(word).operand <= at

  claim result == if goes_back and old steps_left == 0 { none } else { layout.op_of(word).operand }
  claim steps_left == old steps_left - Int(goes_back and result is not none)

  target = ops.operand(word)
  if target <= at {
    if steps_left == 0 { return none }
    steps_left -= 1
  }

  target
}

// A jump on a comparison's result usually comes next, and is made here to save dispatching it.
// One that there's no step left for is dispatched after all, and stops the loop.
inline fn after_comparison(
  code: [u8],
  at: Size,
  flag: u8,
  is_true: Bool,
  edit steps_left: StepCount,
) -> Size {
  proved require op_at(code, at).is_valid
  claim result == at
    or (op_at(code, at).opcode is ops.jump_if | ops.jump_unless
      and (result == at + 8 or result == op_at(code, at).operand))
  claim steps_left == old steps_left - 1 or (steps_left == old steps_left and result >= at)

  // An operation's first two bytes are its opcode and its register, and `jump_unless` is the opcode
  // after `jump_if`. So one subtraction tests both: it gives 0 for a `jump_if` on `flag`, 1 for a
  // `jump_unless` on it, and more for anything else.
  word = code.load_le64(at)
  kind = u16.wrap(word) -% u16(ops.with_operand(ops.jump_if, flag, 0))
  if kind > 1 { return at }
  if is_true == (kind == 0) { jump(at, word, edit steps_left) else at } else { at + 8 }
}

inline fn are_ints(a: u8, b: u8) -> Bool { a == cells.int and b == cells.int }

fn set_short(edit stack_texts: StackTexts, to: Size, padded: [u8], size: u8) {
  proved require size <= ops.max_short_text <= padded.size, is_utf8(padded[..size])

  stack_texts.set(to, Held.of_padded(padded, size))
}

fn set_long(edit stack_texts: StackTexts, to: Size, content: Frozen<Text>) {
  stack_texts.set(to, :long(content))
}

fn load_text(edit stack_texts: StackTexts, to: Size, slot_texts: SlotTexts, position: Int) {
  stack_texts.set(to, slot_texts.get(position))
}

// Joins the registers `a` and `b`, and makes that the text of `to`. Returns false if it's too long.
fn join(
  edit joiner: Joiner,
  edit stack_texts: StackTexts,
  tags: [u8],
  numbers: [Int],
  base: Size,
  to: u8,
  a: u8,
  b: u8,
) -> Bool {
  require tags.size == window_size, numbers.size == window_size, base <= 1 << 48
  proved require stack_texts.can_show(cell_at(tags, numbers, base, a)),
    stack_texts.can_show(cell_at(tags, numbers, base, b))
  claim never panics
  claim if result {
    stack_texts.held.size == max(old stack_texts.held.size, base + to + 1)
      and stack_texts.held[base + to].bytes().size <= old joiner.max_size
  } else {
    identical(stack_texts.held, old stack_texts.held)
  }

  claim result == (Joiner.join returned some(_))

  (first, second) = (cell_at(tags, numbers, base, a), cell_at(tags, numbers, base, b))
  joined = joiner.join(first, second, stack_texts) else return false
  if joined is :long(_) { stack_texts.sweep(base, tags) }  // Another long text is coming in.
  stack_texts.set(base + to, joined)
  true
}

inline fn cell_at(tags: [u8], numbers: [Int], base: Size, register: u8) -> Cell {
  Cell { tag: tags[register], number: numbers[register], at: base + register }
}

fn same_text(stack_texts: StackTexts, a: Size, b: Size) -> Bool {
  stack_texts.get(a).bytes() == stack_texts.get(b).bytes()
}
