// Checks a function's body, and turns it into the operations that the machine runs.
//
// An operation is an instruction whose numbers have a fixed size, and whose symbols and jump
// targets have been made absolute. Its first byte is its opcode, and its second is a register. A
// function's operations follow its header, which is a byte for its arity, two for its frame's size
// and four for its module.

import leb128
import ../format/wire { Defect, Scope }
import ./layout {
  Mark, Op, fills, frame_size, has_operand, is_final, is_header, is_jump, is_load, is_runnable,
  leads_to, op_at, op_of, stays_in_module,
}

// These are as in a module. The first group keep their bytes, too.
pub const nil: u8 = 0
pub const false_: u8 = 1
pub const true_: u8 = 2
pub const move: u8 = 5
pub const add: u8 = 8
pub const subtract: u8 = 9
pub const multiply: u8 = 10
pub const divide: u8 = 11
pub const remainder: u8 = 12
pub const less: u8 = 13
pub const equal: u8 = 14
pub const join: u8 = 15
pub const call: u8 = 19
pub const ret: u8 = 20
pub const throw: u8 = 21

pub const int: u8 = 3        // Has a 32-bit number.
pub const text: u8 = 4       // Has a byte for its size, and then its bytes.
pub const wide_int: u8 = 22  // Has a 64-bit number.

// These have a 48-bit operand, which is enough for a position in anything that fits in memory.
pub const load: u8 = 6
pub const store: u8 = 7
pub const jump: u8 = 16
pub const jump_if: u8 = 17
pub const jump_unless: u8 = 18
pub const load_function: u8 = 23
pub const load_import: u8 = 24  // Linking replaces this with a `load` or a `load_function`.
pub const long_text: u8 = 25

// A slot is a tag and then a number, and is known by the position of its tag.
pub const slot_size = 9

pub const header_size = 7
pub const max_short_text = 30

// The code has this many bytes from each operation, so one can be read or written in whole words.
pub const padding = 40

// A call can name this register, as its 255th argument after register 255.
const max_register = 510

pub const operand_limit = 1 << 48

pub inline fn operand(word: u64) -> Size { Int(word >> 16) }

pub inline fn with_operand(opcode: u8, register: u8, number: Size) -> u64 {
  claim op_of(result)
    == Op { opcode, size: 8, highest_register: register, operand: number, is_valid: true }

  u64(opcode) | (u64(register) << 8) | (u64(number) << 16)
}

// A function's position in the machine's table. The host knows it by a FunctionId.
pub data FunctionNumber { index: Size }

// Where a module's variables, functions and imports begin in the machine's tables.
pub data Bases { slot: Size, function: Size, link: Size }

pub fn Bases.function_number(self, index: Size) -> FunctionNumber {
  FunctionNumber { index: @function + index }
}

pub fn Bases.slot_of(self, variable: Size) -> Size { @slot + variable * slot_size }
pub fn Bases.variable_in(self, slot: Size) -> Size { (slot - @slot) / slot_size }

// An operand has room for the number of each of the module's slots, functions and links.
pub fn Bases.can_number(self, scope: Scope) -> Bool {
  @slot + scope.variables * slot_size <= operand_limit
    and @function + scope.functions <= operand_limit
    and @link + scope.imports <= operand_limit
}

pub type Code {
  pub readonly bytes: List<u8> = [],
  pub readonly long_texts: List<Frozen<Text>> = [],
  // A bit for each of its module's first 64 imports that the last function loads. It's only for
  // prefetching what they lead to.
  pub readonly last_imports: u64 = 0,
  used: Size = 0,
  // Only kept to save allocating them for each function.
  positions: List<Size> = [],
  jumps: List<Size> = [],
  // What each byte that's in use is, so that the machine's proof can tell where operations begin.
  pub readonly marks: ProofOnly<List<Mark>> = proof_only([]),
}
  claim @marks.size == @used <= @bytes.size
  claim is_runnable(@bytes, @marks, @long_texts.size)

pub fn Code.new() -> Code { Code {} }

// Returns the position of the function's header.
pub fn Code.append(edit self, body: [u8], owner: u32, scope: Scope, bases: Bases) -> Size
    fails Defect {
  require body.size < operand_limit, bases.can_number(scope)
  claim never panics
  claim terminates

  // The function is whole operations, from its header to its end.
  claim if succeeds {
    result == old @used
      and not @positions.is_empty()
      and fills(@bytes, @positions, result + header_size, @used)
  }

  // It can't jump out of itself or into the middle of an operation, or run past its end.
  claim if succeeds {
    every at in @positions { leads_to(op_at(@bytes, at), at, @positions) }
  }

  // It only names its own module's slots, functions and links.
  claim if succeeds {
    every at in @positions { stays_in_module(op_at(@bytes, at), scope, bases) }
  }

  // Its frame has its arguments, and every register that it names.
  claim if succeeds {
    @bytes[result] <= frame_size(@bytes, result) and every at in @positions {
      op_at(@bytes, at).highest_register < frame_size(@bytes, result)
    }
  }

  // Earlier functions are left alone, even by a body that's refused.
  claim @used >= old @used and every k in 0..old @used { @bytes[k] == (old @bytes)[k] }

  // The same in terms of the marks, for the machine.
  claim (old @marks).is_prefix_of(@marks)
  claim every at, mark in old @marks {
    if mark is :op(_) { op_at(@bytes, at) == op_at(old @bytes, at) }
  }

  claim every at in (old @marks).size..@marks.size {
    if @marks[at] is :op(_) { stays_in_module(op_at(@bytes, at), scope, bases) }
  }

  claim if succeeds { is_header(@bytes, @marks, result) }

  start = @used
  @positions.clear()
  @jumps.clear()
  text_count = @long_texts.size
  @last_imports = 0
  @used = translate(
    body,
    owner,
    scope,
    bases,
    start,
    edit @bytes,
    edit @positions,
    edit @jumps,
    edit @long_texts,
    edit @last_imports,
  ) catch defect {
    @long_texts.truncate(text_count)
    fail defect
  }

  spec registers = frame_size(@bytes, start)
  proof layout.marked_code_is_kept(old @bytes, @bytes, @marks, text_count)
  proof layout.new_function_is_runnable(
    @bytes, @marks, @positions, @used, registers, @long_texts.size,
  )
  @marks = proof_only(layout.with_function(@marks, @positions, @used, registers))
  start
}

// Replaces one load with another.
pub inline fn Code.patch(edit self, position: Size, word: u64) {
  proved require @can_patch(position, word)
  claim never panics
  claim op_at(@bytes, position) == op_of(word)
  claim @marks == old @marks and @bytes.size == old @bytes.size
  claim every at, mark in @marks {
    if mark is :op(_) and at != position { op_at(@bytes, at) == op_at(old @bytes, at) }
  }

  claim every at, mark in @marks {
    if mark is :header { @bytes[at] == (old @bytes)[at] }
  }

  put_word(edit @bytes, position, word)
}

pub spec fn Code.can_patch(self, position: Size, word: u64) -> Bool {
  @marks.get(position) is some(:op(registers))
    and is_load(op_at(@bytes, position).opcode)
    and is_load(op_of(word).opcode)
    and op_of(word).highest_register < registers
}

// The size of each instruction that has only registers, or else 0.
const plain_sizes: List<u8> = List.filled_by(256, opcode => match u8(opcode) {
  ops.nil | ops.false_ | ops.true_ | ops.ret | ops.throw => 2
  ops.move => 3
  ops.add..=ops.join | ops.call => 4
  else => 0
})

// Writes the operations from `start`, and returns where they end.
inline fn translate(
  body: [u8],
  owner: u32,
  scope: Scope,
  bases: Bases,
  start: Size,
  edit out: List<u8>,
  edit positions: List<Size>,
  edit jumps: List<Size>,
  edit long_texts: List<Frozen<Text>>,
  edit imports: u64,
) -> Size fails Defect {
  proved require body.size < operand_limit, bases.can_number(scope), start <= out.size
  proved require positions.is_empty(), jumps.is_empty()
  claim never panics
  claim out.size >= old out.size
  claim every k in 0..start { out[k] == (old out)[k] }
  claim long_texts.size >= old long_texts.size
  claim if succeeds { start + header_size <= result <= out.size }
  claim if succeeds {
    not positions.is_empty() and fills(out, positions, start + header_size, result)
  }

  claim if succeeds {
    every at in positions { leads_to(op_at(out, at), at, positions) }
  }

  claim if succeeds {
    every at in positions {
      is_within(op_at(out, at), scope, bases, frame_size(out, start), long_texts.size)
    }
  }

  claim if succeeds { out[start] <= frame_size(out, start) <= max_register + 1 }

  arity = body.first() else fail :truncated
  var at: Size = 1, end: Size = start + header_size
  var opcode = nil, highest = max(Int(arity) - 1, 0)
  while at < body.size {
    // What's been written so far is whole operations, and each new one goes after them.
    invariant fills(out, positions, start + header_size, end)
    invariant out.size >= old out.size and start + header_size <= end and highest <= max_register
    invariant if positions.is_empty() {
      opcode == nil and end == start + header_size
    } else {
      end <= out.size
    }

    invariant highest >= arity - 1 and long_texts.size >= old long_texts.size
    invariant if positions.last() is some(last) {
      is_final(op_at(out, last).opcode) == is_final(opcode)
    }

    invariant every position in positions {
      is_within(op_at(out, position), scope, bases, highest + 1, long_texts.size)
    }

    invariant every position in positions {
      if is_jump(op_at(out, position).opcode) { jumps.has(position) }
    }

    spec before = out
    spec earlier = positions
    spec from = end
    positions.push(end)
    if out.size - end < padding { out.grow_to(end + 512, 0) }
    written = put_operation(
      body,
      edit at,
      scope,
      bases,
      edit out,
      end,
      edit jumps,
      edit long_texts,
      edit imports,
    )
    (opcode, highest, end) = (written.opcode, max(highest, written.highest_register), written.end)
    proof layout.ops_are_kept(before, out, earlier, start + header_size, from)
  }

  if at > body.size { fail :truncated }
  if opcode != ret and opcode != throw and opcode != jump { fail :runs_past_end }
  resolve_jumps(edit out, positions, jumps, proof_only(start + header_size), proof_only(end))
  spec resolved = out
  out[start] = arity
  out.store_le16(start + 1, u16(highest + 1))
  out.store_le32(start + 3, owner)
  proof layout.ops_are_kept(resolved, out, positions, start + header_size, end)
  proof layout.only_the_last_runs_off(out, positions, start + header_size, end)
  end
}

spec fn is_within(op: Op, scope: Scope, bases: Bases, registers: Int, texts: Int) -> Bool {
  stays_in_module(op, scope, bases)
    and op.highest_register < registers
    and (op.opcode != long_text or op.operand < texts)
}

// `opcode` is the instruction's, which its operation may not have.
data Written { opcode: u8, highest_register: Int, end: Size }

// Translates the instruction at `at`, and writes it at `to`. If it has only registers, `at` may be
// left past the body's end.
inline fn put_operation(
  body: [u8],
  edit at: Size,
  scope: Scope,
  bases: Bases,
  edit out: [u8],
  to: Size,
  edit jumps: List<Size>,
  edit long_texts: List<Frozen<Text>>,
  edit imports: u64,
) -> Written fails Defect {
  proved require at < body.size < operand_limit, bases.can_number(scope), to + padding <= out.size
  claim never panics
  claim if succeeds {
    at > old at and to < result.end <= to + padding and result.highest_register <= max_register
  }

  claim jumps == old jumps or jumps == old jumps + [to]
  claim every k in 0..to { out[k] == (old out)[k] }
  claim long_texts.size >= old long_texts.size
  claim if succeeds {
    op = op_at(out, to)
    op.is_valid
      and result.end == to + op.size
      and result.highest_register == op.highest_register
      and is_final(result.opcode) == is_final(op.opcode)
  }

  claim if succeeds { stays_in_module(op_at(out, to), scope, bases) }
  claim if succeeds and op_at(out, to).opcode == long_text {
    op_at(out, to).operand < long_texts.size
  }

  claim if succeeds {
    jumps == if is_jump(op_at(out, to).opcode) { old jumps + [to] } else { old jumps }
  }

  word = if body.size - at >= 4 { body.load_le32(at) } else { u32(body[at..].load_le64_padded()) }
  opcode = u8.wrap(word)
  size = Int(plain_sizes[opcode])
  if size > 0 {
    at += size
    return Written { opcode, highest_register: put_plain(edit out, to, word, size), end: to + size }
  }

  if opcode > jump_unless { fail :unknown_opcode }
  register = if opcode == jump { 0 } else { u8.wrap(word >> 8) }
  at += if opcode == jump { 1 } else { 2 }
  if at > body.size { fail :truncated }
  number = wire.read_number(body, edit at)
  end = if opcode == int {
    put_int(edit out, to, register, leb128.from_zigzag(number))
  } else if opcode == load or opcode == store {
    put_word(edit out, to, access(opcode, register, number, scope, bases))

    // If the symbol is one of the first 64 imports, this sets its bit for `Code.last_imports`. It
    // takes no branch, since which symbols are imports can't be guessed.
    imports |= u64(Int((number % 4 == 2) & (number < 256))) << Int(number / 4 % 64)
    to + 8
  } else if number > u64(Size.largest()) {
    fail :number_too_large
  } else if opcode == text {
    bytes = body.slice(at, at + Int(number)) else fail :truncated
    at += bytes.size
    put_text(edit out, to, register, bytes.utf8() else fail :invalid_text, edit long_texts)
  } else {
    // A target past the body's size is out of range, as that one is.
    put_word(edit out, to, with_operand(opcode, register, min(Int(number), body.size)))
    jumps.push(to)
    to + 8
  }

  Written { opcode, highest_register: register, end }
}

// Changes each jump's target from an instruction's number to its operation's position.
inline fn resolve_jumps(
  edit out: [u8],
  positions: [Size],
  jumps: [Size],
  first: ProofOnly<Int>,
  end: ProofOnly<Int>,
) fails Defect {
  proved require fills(out, positions, first, end), out.size <= operand_limit
  proved require every at in jumps { positions.has(at) and is_jump(op_at(out, at).opcode) }
  claim never panics
  claim every k in 0..out.size { k >= first or out[k] == (old out)[k] }
  claim fills(out, positions, first, end)
  claim every at in positions { is_retargeted(op_at(old out, at), op_at(out, at)) }
  claim if succeeds {
    every at in jumps {
      any target in positions { target == op_at(out, at).operand }
    }
  }

  for done, position in jumps {
    invariant fills(out, positions, first, end)
    invariant every at in positions { is_retargeted(op_at(old out, at), op_at(out, at)) }
    invariant every i in 0..done {
      any target in positions { target == op_at(out, jumps[i]).operand }
    }

    spec before = out
    proof layout.word_is_op(out, position)
    word = out.load_le64(position)
    target = positions.get(operand(word)) else fail :jump_out_of_range
    put_word(edit out, position, with_operand(u8.wrap(word), u8.wrap(word >> 8), target))
    proof layout.one_op_changes(before, out, positions, first, end, position)
  }
}

spec fn is_retargeted(before: Op, after: Op) -> Bool {
  after == if is_jump(before.opcode) { Op { ..before, operand: after.operand } } else { before }
}

inline fn put_word(edit out: [u8], at: Size, word: u64) {
  proved require at + padding <= out.size, has_operand(op_of(word).opcode)
  claim op_at(out, at) == op_of(word)
  claim every k in 0..out.size { at <= k < at + 8 or out[k] == (old out)[k] }

  out.store_le64(at, word)
}

// Writes an operation that has only registers, and returns the highest. A call's last argument is
// in the sum of its last two bytes.
inline fn put_plain(edit out: [u8], at: Size, word: u32, size: Int) -> Int {
  proved require at + padding <= out.size, size > 0, size == plain_sizes[u8.wrap(word)]
  claim op_at(out, at)
    == Op { opcode: u8.wrap(word), size, highest_register: result, operand: 0, is_valid: true }
  claim every k in 0..at { out[k] == (old out)[k] }

  out.store_le32(at, word)
  registers = Int(word) & ((1 << (8 * size)) - 1)
  (a, b, c) = ((registers >> 8) & 0xff, (registers >> 16) & 0xff, registers >> 24)
  prove size is 2 | 3 | 4
  prove a == out[at + 1]
    and b == (if size > 2 { out[at + 2] } else { 0 })
    and c == (if size > 3 { out[at + 3] } else { 0 })

  max(max(a, b), c + b * Int(u8.wrap(word) == call))
}

inline fn access(opcode: u8, register: u8, symbol: u64, scope: Scope, bases: Bases) -> u64
    fails Defect {
  // Code reads only what its module declares, and writes only its module's own variables.
  claim if succeeds {
    match symbol % 4 {
      0 => Int(symbol / 4) < scope.variables
      1 => Int(symbol / 4) < scope.functions and opcode != store
      2 => Int(symbol / 4) < scope.imports and opcode != store
      else => false
    }
  }

  // It names the very slot, function or link that the symbol stands for.
  claim if succeeds {
    (op, index) = (op_of(result), Int(symbol / 4))
    op.highest_register == register and match symbol % 4 {
      0 => op.opcode == opcode and op.operand == bases.slot + index * slot_size
      1 => op.opcode == load_function and op.operand == bases.function + index
      else => op.opcode == load_import and op.operand == bases.link + index
    }
  }

  if not scope.has_number(symbol) { fail :unknown_symbol }
  kind = symbol % 4
  if (opcode == store) & (kind != 0) { fail :read_only_symbol }
  base = [bases.slot, bases.function, bases.link, 0][kind]
  with_operand(
    [opcode, load_function, load_import, 0][kind],
    register,
    base + Int(symbol / 4) * [slot_size, 1, 1, 0][kind],
  )
}

inline fn put_int(edit out: [u8], at: Size, register: u8, number: Int) -> Size {
  proved require at + padding <= out.size
  claim op_at(out, at) == Op {
    opcode: if result == at + 6 { int } else { wide_int },
    size: result - at,
    highest_register: register,
    operand: 0,
    is_valid: true,
  }

  claim every k in 0..at { out[k] == (old out)[k] }

  is_narrow = i32.of(number) is not none
  out.store_le16(at, u16(if is_narrow { int } else { wide_int }) | (u16(register) << 8))
  out.store_le64(at + 2, u64.wrap(number))
  at + if is_narrow { 6 } else { 10 }
}

fn put_text(
  edit out: [u8],
  at: Size,
  register: u8,
  content: Str,
  edit long_texts: List<Frozen<Text>>,
) -> Size {
  proved require at + padding <= out.size
  claim op_at(out, at) == Op {
    opcode: if content.size > max_short_text { long_text } else { text },
    size: result - at,
    highest_register: register,
    operand: if content.size > max_short_text { old long_texts.size } else { 0 },
    is_valid: true,
  }

  claim long_texts.size == old long_texts.size + Int(content.size > max_short_text)
  claim every k in 0..at { out[k] == (old out)[k] }

  if content.size > max_short_text {
    long_texts.push(Frozen.of(content))
    put_word(edit out, at, with_operand(long_text, register, long_texts.size - 1))
    return at + 8
  }

  out[at..at + 3].copy_from([text, register, u8(content.size)])
  out[at + 3..at + 3 + content.size].copy_from(content)
  at + 3 + content.size
}
