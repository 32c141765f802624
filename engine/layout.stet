// What the decoder promises of the operations that it writes. Only claims use this file, and it
// reads the bytes for itself, with none of the decoder's helpers.

import ../format/wire { Scope }
import ./ops { Bases, header_size, max_short_text, padding, slot_size }

// All that matters about an operation for staying in bounds. It depends only on its own bytes.
pub spec data Op { opcode: u8, size: Int, highest_register: Int, operand: Int, is_valid: Bool }

pub spec fn op_at(code: [u8], at: Int) -> Op {
  opaque

  claim result.size >= 2 and result.operand >= 0 and 0 <= result.highest_register <= 510
  claim if result.is_valid {
    0 <= at and at + padding <= code.size and result.size <= padding
  }

  claim if has_operand(result.opcode) { result.size == 8 }

  if at < 0 or at + padding > code.size {
    return Op { opcode: 0, size: 2, highest_register: 0, operand: 0, is_valid: false }
  }

  (opcode, a, b, c) = (code[at], Int(code[at + 1]), Int(code[at + 2]), Int(code[at + 3]))
  Op {
    opcode,
    size: if has_operand(opcode) {
      8
    } else {
      match opcode {
        ops.move => 3
        ops.add..=ops.join | ops.call => 4
        ops.int => 6
        ops.wide_int => 10
        ops.text => 3 + b
        else => 2
      }
    },
    highest_register: match opcode {
      ops.move => max(a, b)
      ops.add..=ops.join => max(a, max(b, c))
      ops.call => max(a, b + c)
      else => a
    },
    operand: if has_operand(opcode) { Int(code.load_le64(at)) / 0x1_0000 } else { 0 },
    is_valid: if opcode == ops.text {
      b <= max_short_text and is_utf8(code[at + 3..at + 3 + b])
    } else {
      opcode <= ops.long_text
    },
  }
}

// The operation that a word is, if its opcode has an operand.
pub spec fn op_of(word: u64) -> Op {
  Op {
    opcode: u8(word % 256),
    size: 8,
    highest_register: Int(word) / 256 % 256,
    operand: Int(word) / 0x1_0000,
    is_valid: true,
  }
}

pub spec fn has_operand(opcode: u8) -> Bool {
  is_jump(opcode)
    or opcode is ops.load | ops.store | ops.load_function | ops.load_import | ops.long_text
}

pub spec fn is_jump(opcode: u8) -> Bool { opcode is ops.jump | ops.jump_if | ops.jump_unless }

// The operation after this one never runs next.
pub spec fn is_final(opcode: u8) -> Bool { opcode is ops.ret | ops.throw | ops.jump }

// The operations at these positions are whole, and follow each other from `first` up to `end`.
pub spec fn fills(code: [u8], positions: [Size], first: Int, end: Int) -> Bool {
  (positions.first() else end) == first
    and first <= end
    and (every at in positions {
      op_at(code, at).is_valid and first <= at and at + op_at(code, at).size <= end
    })
    and (every i in 0..positions.size {
      positions[i] + op_at(code, positions[i]).size == (positions.get(i + 1) else end)
    })
    and every at in positions {
      every later in positions { at >= later or at + op_at(code, at).size <= later }
    }
}

// Whatever may run after this operation is at one of these positions.
pub spec fn leads_to(op: Op, at: Int, positions: [Size]) -> Bool {
  (is_final(op.opcode) or (any next in positions { next == at + op.size }))
    and (not is_jump(op.opcode) or (any target in positions { target == op.operand }))
}

pub spec fn frame_size(code: [u8], header: Int) -> Int {
  if 0 <= header and header + header_size <= code.size {
    code[header + 1] + 256 * code[header + 2]
  } else {
    0
  }
}

// Whatever it names is the start of one of the module's slots, one of its functions other than its
// setup, or one of its links.
pub spec fn stays_in_module(op: Op, scope: Scope, bases: Bases) -> Bool {
  match op.opcode {
    ops.load | ops.store => bases.slot <= op.operand < bases.slot + scope.variables * slot_size
      and (op.operand - bases.slot) % slot_size == 0
    ops.load_function => bases.function <= op.operand < bases.function + scope.functions
    ops.load_import => bases.link <= op.operand < bases.link + scope.imports
    else => true
  }
}

// An operation is the same in any code that has the same bytes there, and its padding.
pub proof fn op_is_kept(before: [u8], after: [u8], at: Int) {
  require op_at(before, at).is_valid, at + padding <= after.size
  require every k in at..at + op_at(before, at).size { after[k] == before[k] }
  claim op_at(after, at) == op_at(before, at)

  if before[at] == ops.text {
    prove after[at + 3..at + 3 + before[at + 2]] == before[at + 3..at + 3 + before[at + 2]]
  }
}

pub proof fn word_is_op(code: [u8], at: Int) {
  require 0 <= at, at + padding <= code.size
  claim op_at(code, at).opcode == op_of(code.load_le64(at)).opcode
  claim if has_operand(op_at(code, at).opcode) { op_at(code, at) == op_of(code.load_le64(at)) }
}

pub proof fn ops_are_kept(before: [u8], after: [u8], positions: [Size], first: Int, end: Int) {
  require fills(before, positions, first, end), after.size >= before.size
  require every k in 0..before.size { not first <= k < end or after[k] == before[k] }
  claim every at in positions { op_at(after, at) == op_at(before, at) }
  claim fills(after, positions, first, end)

  prove every at in positions { op_at(after, at) == op_at(before, at) } by {
    op_is_kept(before, after, at)
  }
}

pub proof fn fills_one_more(code: [u8], positions: [Size], first: Int, end: Size) {
  require fills(code, positions, first, end), op_at(code, end).is_valid
  claim fills(code, positions + [end], first, end + op_at(code, end).size)
}

// Rewriting an operation of eight bytes as another leaves the rest as they were.
pub proof fn one_op_changes(
  before: [u8],
  after: [u8],
  positions: [Size],
  first: Int,
  end: Int,
  changed: Size,
) {
  require fills(before, positions, first, end), positions.has(changed), after.size == before.size
  require op_at(before, changed).size == 8,
    op_at(after, changed).size == 8,
    op_at(after, changed).is_valid
  require every k in 0..after.size { changed <= k < changed + 8 or after[k] == before[k] }
  claim every at in positions { at == changed or op_at(after, at) == op_at(before, at) }
  claim fills(after, positions, first, end)

  prove every at in positions {
    if at != changed { op_at(after, at) == op_at(before, at) }
  } by {
    op_is_kept(before, after, at)
  }
}

pub proof fn only_the_last_runs_off(code: [u8], positions: [Size], first: Int, end: Int) {
  require fills(code, positions, first, end)
  claim every at in positions {
    at == positions[positions.size - 1]
      or any next in positions { next == at + op_at(code, at).size }
  }
}
