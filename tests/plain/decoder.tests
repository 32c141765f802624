import ../../format/code as format

const scope = Scope { variables: 2, functions: 1, imports: 40 }

test "every instruction is decoded as it was written" (a: u8, b: u8, c: u8, n: Int, text: Text) {
  code: List<Instruction> = [
    :nil(a),
    :bool(a, true),
    :bool(b, false),
    :int(a, n),
    :text(a, text),
    :move(a, b),
    :load(a, :variable(1)),
    :load(a, :function(0)),
    :load(a, :imported(39)),
    :store(:variable(0), a),
    :add(a, b, c),
    :subtract(a, b, c),
    :multiply(a, b, c),
    :divide(a, b, c),
    :remainder(a, b, c),
    :less(a, b, c),
    :equal(a, b, c),
    :join(a, b, c),
    :jump(23),
    :jump_if(a, 0),
    :jump_unless(a, 7),
    :call(a, b, c),
    :ret(a),
    :throw(a),
  ]

  expect decode(format.encode(c, code), scope) == Body { arity: c, code }
}

test "code that would leave its function or its module is refused" {
  expect decode(format.encode(0, []), scope) fails :runs_past_end
  expect decode(format.encode(0, [:jump_if(0, 0)]), scope) fails :runs_past_end
  expect decode(format.encode(0, [:jump(1)]), scope) fails :jump_out_of_range
  expect decode(format.encode(0, [:load(0, :variable(2)), :ret(0)]), scope) fails :unknown_symbol
  expect decode(format.encode(0, [:store(:imported(0), 0), :ret(0)]), scope) fails :read_only_symbol
}

test "bytes that aren't code are refused" {
  expect decode([], scope) fails :truncated
  expect decode([0, 8, 1], scope) fails :truncated
  expect decode([0, 22], scope) fails :unknown_opcode
  expect decode([0, 6, 0, 3], scope) fails :unknown_symbol
  expect decode([0, 4, 0, 1, 0xff], scope) fails :invalid_text
  expect decode(concat([[0, 16], List.filled(11, u8(0xff))]), scope) fails :number_too_large
}
