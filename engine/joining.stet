// Makes the text of a join, if it's within the runtime's size.

import ./cells { Cell, plain_value }
import ./ops { max_short_text }
import ./stack { StackTexts }
import ./texts { Held }

// Room for any value that isn't a text, and for what writing a number needs to spare.
const plain_room = 65

// Keeping `buffer` saves allocating one for each short text.
pub type Joiner { pub readonly max_size: Size, buffer: List<u8> = [] }

pub fn Joiner.new(max_size: Size) -> Joiner { Joiner { max_size } }

// Returns none if the text would be too long.
pub inline fn Joiner.join(edit self, a: Cell, b: Cell, stack_texts: StackTexts) -> Held? {
  proved require stack_texts.can_show(a), stack_texts.can_show(b)
  claim never panics

  // No join makes a text that's too long, and two texts that fit are always joined.
  claim if result is some(joined) { joined.bytes().size <= old @max_size }
  claim if a.tag == cells.text and b.tag == cells.text {
    size = stack_texts.held[a.at].bytes().size + stack_texts.held[b.at].bytes().size
    (result is not none) == (size <= old @max_size)
  }

  // Long texts are refused before they're copied. Other values are short, and are measured after.
  known = text_size(a, stack_texts) + text_size(b, stack_texts)
  if known > @max_size { return none }
  @buffer.clear()
  if known > max_short_text { @buffer.reserve(known + plain_room) }
  append(edit @buffer, a, stack_texts)
  append(edit @buffer, b, stack_texts)
  if @buffer.size > @max_size {
    @buffer = []
    return none
  }

  take_text(edit @buffer)
}

inline fn text_size(cell: Cell, stack_texts: StackTexts) -> Size {
  proved require stack_texts.can_show(cell)

  if cell.tag == cells.text { stack_texts.get(cell.at).bytes().size } else { 0 }
}

inline fn append(edit buffer: List<u8>, cell: Cell, stack_texts: StackTexts) {
  proved require stack_texts.can_show(cell), is_utf8(buffer)
  claim never panics
  claim is_utf8(buffer)

  match cell.tag {
    cells.text => buffer.extend(stack_texts.get(cell.at).bytes())
    cells.int => buffer.extend_number(cell.number, 10)
    else => buffer.extend("{plain_value(cell.tag, cell.number, 0)}")  // No origin is shown.
  }
}

// A long text takes the buffer's memory with it, and a short one is copied out.
inline fn take_text(edit buffer: List<u8>) -> Held {
  proved require is_utf8(buffer)
  claim never panics
  claim result.bytes().size == old buffer.size

  size = buffer.size
  if size > max_short_text {
    return :long(Frozen.of(buffer.take().into_text() else panic("two texts join into a text")))
  }

  buffer.extend([u8(0); max_short_text])
  Held.of_padded(buffer, u8(size))
}
