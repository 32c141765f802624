// What the decoder promises of the operations that it writes. Only claims use this file, and it
// reads the bytes for itself, with none of the decoder's helpers.

import ../format/wire { Scope }
import ./ops { Bases, header_size, max_short_text, padding, slot_size }

// All that matters about an operation for staying in bounds. It depends only on its own bytes.
pub spec data Op { opcode: u8, size: Int, highest_register: Int, operand: Int, is_valid: Bool }

pub spec fn op_at(code: [u8], at: Int) -> Op {
  opaque

  claim result.size >= 2 and result.operand >= 0 and 0 <= result.highest_register <= 510
  claim if result.is_valid {
    0 <= at and at + padding <= code.size and result.size <= padding
  }

  claim if has_operand(result.opcode) { result.size == 8 }

  if at < 0 or at + padding > code.size {
    return Op { opcode: 0, size: 2, highest_register: 0, operand: 0, is_valid: false }
  }

  (opcode, a, b, c) = (code[at], Int(code[at + 1]), Int(code[at + 2]), Int(code[at + 3]))
  Op {
    opcode,
    size: if has_operand(opcode) {
      8
    } else {
      match opcode {
        ops.move => 3
        ops.add..=ops.join | ops.call => 4
        ops.int => 6
        ops.wide_int => 10
        ops.text => 3 + b
        else => 2
      }
    },
    highest_register: match opcode {
      ops.move => max(a, b)
      ops.add..=ops.join => max(a, max(b, c))
      ops.call => max(a, b + c)
      else => a
    },
    operand: if has_operand(opcode) { Int(code.load_le64(at)) / 0x1_0000 } else { 0 },
    is_valid: if opcode == ops.text {
      b <= max_short_text and is_utf8(code[at + 3..at + 3 + b])
    } else {
      opcode <= ops.long_text
    },
  }
}

// The operation that a word is, if its opcode has an operand.
pub spec fn op_of(word: u64) -> Op {
  Op {
    opcode: u8(word % 256),
    size: 8,
    highest_register: Int(word) / 256 % 256,
    operand: Int(word) / 0x1_0000,
    is_valid: true,
  }
}

pub spec fn has_operand(opcode: u8) -> Bool {
  is_jump(opcode)
    or opcode is ops.load | ops.store | ops.load_function | ops.load_import | ops.long_text
}

pub spec fn is_jump(opcode: u8) -> Bool { opcode is ops.jump | ops.jump_if | ops.jump_unless }

// The operation after this one never runs next.
pub spec fn is_final(opcode: u8) -> Bool { opcode is ops.ret | ops.throw | ops.jump }

// The operations at these positions are whole, and follow each other from `first` up to `end`.
pub spec fn fills(code: [u8], positions: [Size], first: Int, end: Int) -> Bool {
  (positions.first() else end) == first
    and first <= end
    and (every at in positions {
      op_at(code, at).is_valid and first <= at and at + op_at(code, at).size <= end
    })
    and (every i in 0..positions.size {
      positions[i] + op_at(code, positions[i]).size == (positions.get(i + 1) else end)
    })
    and every at in positions {
      every later in positions { at >= later or at + op_at(code, at).size <= later }
    }
}

// Whatever may run after this operation is at one of these positions.
pub spec fn leads_to(op: Op, at: Int, positions: [Size]) -> Bool {
  (is_final(op.opcode) or (any next in positions { next == at + op.size }))
    and (not is_jump(op.opcode) or (any target in positions { target == op.operand }))
}

pub spec fn frame_size(code: [u8], header: Int) -> Int {
  if 0 <= header and header + header_size <= code.size {
    code[header + 1] + 256 * code[header + 2]
  } else {
    0
  }
}

// Whatever it names is the start of one of the module's slots, one of its functions other than its
// setup, or one of its links.
pub spec fn stays_in_module(op: Op, scope: Scope, bases: Bases) -> Bool {
  match op.opcode {
    ops.load | ops.store => bases.slot <= op.operand < bases.slot + scope.variables * slot_size
      and (op.operand - bases.slot) % slot_size == 0
    ops.load_function => bases.function <= op.operand < bases.function + scope.functions
    ops.load_import => bases.link <= op.operand < bases.link + scope.imports
    else => true
  }
}

// What a byte of the code is. An operation's first byte has the size of its function's frame.
pub spec type Mark = header | op(Int) | inside

pub spec fn is_op(marks: [Mark], at: Int, registers: Int) -> Bool {
  0 <= at < marks.size and marks[at] == :op(registers)
}

// Each marked operation is whole and fits its frame, and leads only to others with that frame.
pub spec fn is_runnable(code: [u8], marks: [Mark], texts: Int) -> Bool {
  every at, mark in marks {
    if mark is :op(registers) { can_run(op_at(code, at), at, registers, marks, texts) }
  }
}

pub spec fn can_run(op: Op, at: Int, registers: Int, marks: [Mark], texts: Int) -> Bool {
  op.is_valid
    and at + op.size <= marks.size
    and (every k in at + 1..at + op.size { marks[k] == :inside })
    and op.highest_register < registers
    and (is_final(op.opcode) or is_op(marks, at + op.size, registers))
    and (not is_jump(op.opcode) or is_op(marks, op.operand, registers))
    and (op.opcode != ops.long_text or op.operand < texts)
}

// A function begins here, and its frame has room for its arguments.
pub spec fn is_header(code: [u8], marks: [Mark], at: Int) -> Bool {
  0 <= at
    and at + header_size <= code.size
    and is_op(marks, at + header_size, frame_size(code, at))
    and (every k in at..at + header_size { marks[k] == :header })
    and code[at] <= frame_size(code, at)
}

// The marks for one more function, which has these operations.
pub spec fn with_function(
  marks: [Mark],
  positions: [Size],
  end: Int,
  registers: Int,
) -> List<Mark> {
  opaque

  require end >= marks.size
  claim result.size == end
  claim every k in 0..marks.size { result[k] == marks[k] }
  claim every k in marks.size..end { result[k] == mark_at(k, marks.size, positions, registers) }

  marks + range_list(marks.size, end).map(k => mark_at(k, marks.size, positions, registers))
}

pub spec fn mark_at(k: Int, header: Int, positions: [Size], registers: Int) -> Mark {
  if k < header + header_size { return :header }
  if (any at in positions { at == k }) { :op(registers) } else { :inside }
}

// The sizes of the machine's tables.
pub data Limits { slot_bytes: Size, functions: Size, links: Size }

pub spec fn is_in_tables(op: Op, limits: Limits) -> Bool {
  match op.opcode {
    ops.load | ops.store =>
      op.operand % slot_size == 0 and op.operand + slot_size <= limits.slot_bytes
    ops.load_function => op.operand < limits.functions
    ops.load_import => op.operand < limits.links
    else => true
  }
}

pub spec fn stays_in_tables(code: [u8], marks: [Mark], limits: Limits) -> Bool {
  every at, mark in marks {
    if mark is :op(_) { is_in_tables(op_at(code, at), limits) }
  }
}

// Linking changes one of these into another.
pub spec fn is_load(opcode: u8) -> Bool { opcode is ops.load | ops.load_function | ops.load_import }

// An operation is the same in any code that has the same bytes there, and its padding.
pub proof fn op_is_kept(before: [u8], after: [u8], at: Int) {
  require op_at(before, at).is_valid, at + padding <= after.size
  require every k in at..at + op_at(before, at).size { after[k] == before[k] }
  claim op_at(after, at) == op_at(before, at)
}

pub proof fn word_is_op(code: [u8], at: Int) {
  require 0 <= at, at + padding <= code.size
  claim op_at(code, at).opcode == op_of(code.load_le64(at)).opcode
  claim if has_operand(op_at(code, at).opcode) { op_at(code, at) == op_of(code.load_le64(at)) }
}

pub proof fn ops_are_kept(before: [u8], after: [u8], positions: [Size], first: Int, end: Int) {
  require fills(before, positions, first, end), after.size >= before.size
  require every k in 0..before.size { not first <= k < end or after[k] == before[k] }
  claim every at in positions { op_at(after, at) == op_at(before, at) }
  claim fills(after, positions, first, end)
}

// Rewriting an operation of eight bytes as another leaves the rest as they were.
pub proof fn one_op_changes(
  before: [u8],
  after: [u8],
  positions: [Size],
  first: Int,
  end: Int,
  changed: Size,
) {
  require fills(before, positions, first, end), positions.has(changed), after.size == before.size
  require op_at(before, changed).size == 8,
    op_at(after, changed).size == 8,
    op_at(after, changed).is_valid
  require every k in 0..after.size { changed <= k < changed + 8 or after[k] == before[k] }
  claim every at in positions { at == changed or op_at(after, at) == op_at(before, at) }
  claim fills(after, positions, first, end)

  prove every at in positions {
    if at != changed { op_at(after, at) == op_at(before, at) }
  } by {
    op_is_kept(before, after, at)
  }
}

pub proof fn only_the_last_runs_off(code: [u8], positions: [Size], first: Int, end: Int) {
  require fills(code, positions, first, end)
  claim every at in positions {
    at == positions[positions.size - 1]
      or any next in positions { next == at + op_at(code, at).size }
  }
}

// Writing after the marked code leaves it as it was.
pub proof fn marked_code_is_kept(before: [u8], after: [u8], marks: [Mark], texts: Int) {
  require is_runnable(before, marks, texts), marks.size <= before.size <= after.size
  require every k in 0..marks.size { after[k] == before[k] }
  claim every at, mark in marks {
    if mark is :op(_) { op_at(after, at) == op_at(before, at) }
  }

  claim is_runnable(after, marks, texts)
}

pub proof fn new_function_is_runnable(
  code: [u8],
  marks: [Mark],
  positions: [Size],
  end: Int,
  registers: Int,
  texts: Int,
) {
  require is_runnable(code, marks, texts), fills(code, positions, marks.size + header_size, end)
  require every at in positions {
    op = op_at(code, at)
    leads_to(op, at, positions)
      and op.highest_register < registers
      and (op.opcode != ops.long_text or op.operand < texts)
  }

  claim is_runnable(code, with_function(marks, positions, end, registers), texts)

  all = with_function(marks, positions, end, registers)
  prove every at in positions { can_run(op_at(code, at), at, registers, all, texts) }
}
