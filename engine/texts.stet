// Texts as the machine holds them. A short one is copied, so that making it allocates nothing.

import ./ops { max_short_text }

// A text is short whenever it fits, and the bytes after its end are left over from anything.
pub type Held = short(Short) | long(Frozen<Text>)

pub type Short { size: u8, bytes: [u8; max_short_text] }
  claim @size <= max_short_text and is_utf8(@bytes[..@size])

pub const empty: Held = :short(Short { size: 0, bytes: [0; max_short_text] })

pub fn Held.of(text: Frozen<Text>) -> Held {
  if text.size > max_short_text { :long(text) } else { short(text.value) }
}

inline fn short(content: Str) -> Held {
  proved require content.size <= max_short_text

  var bytes = [u8(0); max_short_text]
  bytes[..content.size].copy_from(content)
  :short(Short { size: u8(content.size), bytes })
}

// `padded` begins with the text, and has at least `max_short_text` bytes.
pub inline fn Held.of_padded(padded: [u8], size: u8) -> Held {
  proved require size <= max_short_text <= padded.size, is_utf8(padded[..size])
  claim result.bytes() == padded[..size]

  var bytes = [u8(0); max_short_text]
  bytes.copy_from(padded[..max_short_text])
  :short(Short { size, bytes })
}

pub inline fn Held.bytes(self) -> [u8] {
  claim is_utf8(result)

  match self {
    :short(text) => text.bytes[..text.size]
    :long(text) => text.bytes
  }
}

pub fn Held.shared(self) -> Frozen<Text> {
  claim never panics

  if self is :long(text) { text } else { frozen(@bytes()) }
}

fn frozen(content: [u8]) -> Frozen<Text> {
  Frozen.of(content.utf8() else panic("a held text is made of whole texts"))
}
