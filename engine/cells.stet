// How the machine holds a value, in a register (stack.stet) or in a variable's slot (slots.stet).
//
// A value is a tag and a number, so writing one never has to release what was there. A text has its
// content in a list at the side, which only the operations on texts look at.

import ./texts { Held }
import ./value { FunctionId, Origin, Value }

pub const empty: u8 = 0  // Only in a slot.
pub const nil: u8 = 1
pub const bool: u8 = 2
pub const int: u8 = 3
pub const function: u8 = 4
pub const text: u8 = 5

// A cell has a value, and one that's a function is among this many.
pub spec fn is_value(tag: u8, number: Int, functions: Int) -> Bool {
  tag != empty and (tag != function or 0 <= number < functions)
}

// A register's value, and where it is on the stack.
pub data Cell { tag: u8, number: Int, at: Size }

pub inline fn plain_value(tag: u8, number: Int, origin: Origin) -> Value {
  match tag {
    cells.int => :int(number)
    cells.bool => :bool(number != 0)
    cells.function => :function(FunctionId { origin, index: number })
    else => :nil
  }
}

// The reverse of `plain_value`. A text's content is left for the caller to keep.
pub inline fn tag_and_number(value: Value) -> (u8, Int) {
  match value {
    :nil => (nil, 0)
    :bool(truth) => (bool, Int(truth))
    :int(number) => (int, number)
    :function(id) => (function, id.index)
    :text(_) => (text, 0)
  }
}

// What a register or a slot holds, wherever its text is kept.
pub spec type Content = plain(u8, Int) | text(Held) | missing

pub spec fn content_of(tag: u8, number: Int, held: Held?) -> Content {
  if tag != text {
    :plain(tag, number)
  } else if held is some(content) {
    :text(content)
  } else {
    :missing
  }
}
