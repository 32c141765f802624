import random
import ../format/code { Instruction, encode }
import ../tests/plain/decoder

const scope = Scope { variables: 2, functions: 1, imports: 40 }

fn decode(body: [u8]) {
  var decoded = Code()
  _ = decoded.append(body, 0, scope, Bases { slot: 9, function: 9, link: 9 })
}

fn defect_of(attempt: fn() fails Defect) -> Defect? {
  attempt() catch defect { return defect }
  none
}

test "code that would leave its function or its module is refused" {
  expect decode(encode(0, [])) fails :runs_past_end
  expect decode(encode(0, [:jump_if(0, 0)])) fails :runs_past_end
  expect decode(encode(0, [:jump(1)])) fails :jump_out_of_range
  expect decode(encode(0, [:load(0, :variable(2)), :ret(0)])) fails :unknown_symbol
  expect decode(encode(0, [:store(:imported(0), 0), :ret(0)])) fails :read_only_symbol
}

test "bytes that aren't code are refused" {
  expect decode([]) fails :truncated
  expect decode([0, 8, 1]) fails :truncated
  expect decode([0, 22]) fails :unknown_opcode
  expect decode([0, 6, 0, 3]) fails :unknown_symbol
  expect decode([0, 4, 0, 1, 0xff]) fails :invalid_text
  expect decode(concat([[0, 16], List.filled(11, u8(0xff))])) fails :number_too_large
}

test "a body is refused just as the plain decoder refuses it" {
  var rng = random.new(1), defects = Set<Defect?>()
  for _ in 0..100_000 {
    var body = List.filled_by(rng.below(9), _ => u8(rng.below([4, 23, 23, 256][rng.below(4)])))
    if rng.below(10) == 0 { body.grow_by(rng.below(11), [u8(0x80), 0xff][rng.below(2)]) }
    if rng.below(2) == 0 { body.extend([u8(1), 20, 0][rng.below(2)..]) }
    defect = defect_of(() => decode(body))
    expect defect == defect_of(() => { _ = decoder.decode(body, scope) })
    defects.add(defect)
  }

  expect defects.size == 9  // Every defect that a body can have, and none.
}

// Follows the operations of a function that has only loads, stores and jumps, which take 8 bytes.
test "decoded code stays inside its function and its module" (steps: List<(u8, u8)>) {
  instructions = steps.map(((kind, number)) => match kind % 6 {
    0 => Instruction.jump(number % (steps.size + 2))
    1 => :jump_unless(0, number % (steps.size + 2))
    2 => :load(0, :variable(number % 3))
    3 => :load(0, :function(number % 2))
    4 => :load(0, :imported(number % 41))
    else => :store(:variable(number % 3), 0)
  })

  var decoded = Code()
  bases = Bases { slot: 900, function: 50, link: 70 }
  _ = decoded.append(encode(0, [:ret(0)]), 0, scope, bases)
  start = header_size
    + (decoded.append(encode(0, instructions + [:jump(0)]), 0, scope, bases) catch _ { return })
  for at in start..decoded.used by 8 {
    number = operand(decoded.bytes.load_le64(at))
    expect match decoded.bytes[at] {
      ops.jump | ops.jump_unless => start <= number < decoded.used and (number - start) % 8 == 0
      ops.load | ops.store => number == 900 or number == 900 + slot_size
      ops.load_function => number == 50
      ops.load_import => 70 <= number < 110
      else => false
    }
  }
}
