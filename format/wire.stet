// The fields that a module's tables and its code both use, and the ways that bytes can be wrong.

import cursor
import leb128

// Why a module's bytes were refused.
pub table Defect     | description: Str {
  not_a_module       | "it doesn't begin as a module does"
  unknown_version    | "its format version isn't supported"
  unknown_flag       | "it has an unknown flag"
  truncated          | "it ends too soon"
  trailing_bytes     | "it has bytes left over"
  number_too_large   | "a number is too large"
  invalid_text       | "a name or a text isn't UTF-8"
  unknown_dependency | "an import comes from a module that isn't listed"
  unknown_symbol     | "it uses a variable, a function or an import that isn't declared"
  unsorted_exports   | "its exports aren't sorted by name"
  unknown_opcode     | "it has an unknown instruction"
  read_only_symbol   | "it stores into a function or an import"
  jump_out_of_range  | "a jump leaves its function"
  runs_past_end      | "its code doesn't end with a return, a throw or a jump"
}

pub Defect is Shown {
  fn text(self) -> Text { @description }
}

// Something that a module's code can load and the module can export, by its position in one of the
// module's own tables.
pub type Symbol = variable(Size) | function(Size) | imported(Size)

// How many symbols of each kind a module declares.
pub data Scope { variables: Size, functions: Size, imports: Size }

// Says whether a symbol's number, as `put_symbol` writes it, is one that the module declares.
pub inline fn Scope.has_number(self, number: u64) -> Bool {
  number / 4 < u64([@variables, @functions, @imports, 0][number % 4])
}

pub inline fn symbol_of(number: u64) -> Symbol? {
  index = try Size.of(Int(number / 4))
  match number % 4 {
    0 => :variable(index)
    1 => :function(index)
    2 => :imported(index)
    else => none
  }
}

// A symbol is one varint, whose two low bits give its kind.
pub fn put_symbol(edit out: List<u8>, symbol: Symbol) {
  leb128.put(edit out, match symbol {
    :variable(index) => u64(index) * 4
    :function(index) => u64(index) * 4 + 1
    :imported(index) => u64(index) * 4 + 2
  })
}

pub fn defect_of(error: cursor.Error) -> Defect {
  match error.kind {
    :truncated => :truncated
    :too_large => :number_too_large
  }
}

// A whole varint begins here.
pub spec fn is_number(bytes: [u8], at: Int) -> Bool { number_end(bytes, at) > at }

pub spec fn number_end(bytes: [u8], at: Int) -> Int {
  opaque

  claim result == at or 0 <= at < result <= bytes.size

  if 0 <= at <= bytes.size { at + leb128.end(bytes[at..], 0) } else { at }
}

pub spec fn number_at(bytes: [u8], at: Int) -> u64 {
  opaque

  if 0 <= at <= bytes.size { leb128.first(bytes[at..]) } else { 0 }
}

// Reads a varint. One of up to two bytes takes no branch on its length.
pub inline fn read_number(bytes: [u8], edit at: Size) -> u64 fails Defect {
  claim succeeds == is_number(bytes, old at)
  claim if succeeds {
    result == number_at(bytes, old at) and at == number_end(bytes, old at)
  }

  if bytes.size - at >= 2 and bytes.load_le16(at) & 0x8080 != 0x8080 {
    (low, high) = (u64(bytes[at]), u64(bytes[at + 1]))
    more = low >> 7
    prove number_end(bytes, at) == at + 1 + Int(more) by { unfold leb128.end(bytes[at..], 0) 3 }
    prove number_at(bytes, at) == (low & 0x7f) | ((high << 7) * more) by {
      unfold leb128.value(bytes[at..], 1 + Int(more)) 3
      cases more == 0
    }

    at += 1 + Int(more)
    return (low & 0x7f) | ((high << 7) * more)
  }

  (number, size) = read_long_number(bytes[at..])
  at += size
  number
}

// Returns the varint that the bytes begin with, and its size.
fn read_long_number(bytes: [u8]) -> (u64, Size) fails Defect {
  var input = cursor.new(bytes)
  number = input.varint() catch error { fail defect_of(error) }
  (number, input.position())
}

pub inline fn read_size(bytes: [u8], edit at: Size) -> Size fails Defect {
  number = read_number(bytes, edit at)
  if number > u64(Size.largest()) { fail :number_too_large }
  Int(number)
}
