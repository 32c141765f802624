// The slots of the modules' variables, and the texts that they hold.

import ./cells { Content, content_of, plain_value }
import ./ops
import ./texts { Held }
import ./value { Origin, Value }

pub type Slots { pub bytes: List<u8> = [], pub texts: SlotTexts = SlotTexts {} }

// A slot that holds a text has its position in `held` as its number.
pub type SlotTexts { pub readonly held: List<Held> = [], pub readonly unused: List<Size> = [] }
  claim every position in @unused { position < @held.size }
  claim every j in 0..@unused.size {
    every i in 0..j { @unused[i] != @unused[j] }
  }

pub spec fn is_slot(bytes: [u8], at: Int) -> Bool {
  0 <= at and at % ops.slot_size == 0 and at + ops.slot_size <= bytes.size
}

// Each slot is empty or has a value, and each one with a text has a place in `texts` to itself.
pub spec fn are_slots(bytes: [u8], texts: SlotTexts, functions: Int) -> Bool {
  bytes.size % ops.slot_size == 0
    and (every at in 0..bytes.size {
      if is_slot(bytes, at) { slot_is_sound(bytes, at, texts.held.size, functions) }
    })
    and (every at in 0..bytes.size {
      if has_text(bytes, at) {
        every position in texts.unused { position != number_in(bytes, at) }
      }
    })
    and every at in 0..bytes.size {
      every other in 0..bytes.size {
        if has_text(bytes, at) and has_text(bytes, other) and at != other {
          number_in(bytes, at) != number_in(bytes, other)
        }
      }
    }
}

spec fn has_text(bytes: [u8], at: Int) -> Bool { is_slot(bytes, at) and bytes[at] == cells.text }

spec fn number_in(bytes: [u8], at: Int) -> Int {
  if is_slot(bytes, at) { Int.wrap(bytes.load_le64(at + 1)) } else { 0 }
}

pub spec fn in_slot(bytes: [u8], texts: SlotTexts, at: Int) -> Content {
  if is_slot(bytes, at) {
    content_of(bytes[at], number_in(bytes, at), texts.held.get(number_in(bytes, at)))
  } else {
    :missing
  }
}

pub spec fn slot_is_sound(bytes: [u8], at: Int, texts: Int, functions: Int) -> Bool {
  require is_slot(bytes, at)

  number = number_in(bytes, at)
  (bytes[at] != cells.function or 0 <= number < functions)
    and (bytes[at] != cells.text or 0 <= number < texts)
}

// No slot has lost its value.
pub spec fn stay_filled(before: [u8], after: [u8]) -> Bool {
  before.size <= after.size and every at in 0..before.size {
    if is_slot(before, at) and before[at] != cells.empty { after[at] != cells.empty }
  }
}

pub fn Slots.new() -> Slots { Slots {} }

pub inline fn Slots.is_empty(self, slot: Size) -> Bool { @bytes[slot] == cells.empty }

pub inline fn Slots.get(self, slot: Size, origin: Origin) -> Value? {
  (tag, number) = (@bytes[slot], Int.wrap(@bytes.load_le64(slot + 1)))
  match tag {
    cells.empty => none
    cells.text => Value.text(@texts.held[number].shared())
    else => plain_value(tag, number, origin)
  }
}

// Stores any value but a text. The hot loop holds the slots' bytes and texts apart, so this and
// `store_text` take them that way.
pub inline fn store_plain(
  edit bytes: [u8],
  edit texts: SlotTexts,
  slot: Size,
  tag: u8,
  number: Int,
  functions: ProofOnly<Int>,
) {
  proved require are_slots(bytes, texts, functions), is_slot(bytes, slot)
  proved require cells.is_value(tag, number, functions), tag != cells.text
  claim never panics
  claim are_slots(bytes, texts, functions) and stay_filled(old bytes, bytes)
  claim in_slot(bytes, texts, slot) == :plain(tag, number)
  claim others_are_kept(old bytes, old texts, bytes, texts, slot)

  if bytes[slot] == cells.text { texts.remove(Int.wrap(bytes.load_le64(slot + 1))) }
  put(edit bytes, slot, tag, number)
}

pub fn store_text(
  edit bytes: [u8],
  edit texts: SlotTexts,
  slot: Size,
  content: Held,
  functions: ProofOnly<Int>,
) {
  proved require are_slots(bytes, texts, functions), is_slot(bytes, slot)
  claim never panics
  claim are_slots(bytes, texts, functions) and stay_filled(old bytes, bytes)
  claim in_slot(bytes, texts, slot) == :text(content)
  claim others_are_kept(old bytes, old texts, bytes, texts, slot)

  replaced = if bytes[slot] == cells.text { Int.wrap(bytes.load_le64(slot + 1)) } else { none }
  position = texts.set(replaced, content)
  put(edit bytes, slot, cells.text, position)
}

inline fn put(edit bytes: [u8], slot: Size, tag: u8, number: Int) {
  proved require is_slot(bytes, slot)
  claim bytes[slot] == tag and number_in(bytes, slot) == number
  claim every other in 0..bytes.size {
    if is_slot(bytes, other) and other != slot {
      bytes[other] == (old bytes)[other] and number_in(bytes, other) == number_in(old bytes, other)
    }
  }

  bytes[slot] = tag
  bytes.store_le64(slot + 1, u64.wrap(number))
}

// Each slot but this one holds what it did.
pub spec fn others_are_kept(
  old_bytes: [u8],
  old_texts: SlotTexts,
  bytes: [u8],
  texts: SlotTexts,
  slot: Int,
) -> Bool {
  every other in 0..bytes.size {
    if is_slot(bytes, other) and other != slot {
      in_slot(bytes, texts, other) == in_slot(old_bytes, old_texts, other)
    }
  }
}

pub inline fn SlotTexts.get(self, position: Int) -> read Held { @held[position] }

// Puts a text in a slot whose text is at `position`, if it has one. Returns its new position.
inline fn SlotTexts.set(edit self, position: Int?, take content: Held) -> Int {
  proved require if position is some(at) { 0 <= at < @held.size }
  claim 0 <= result < @held.size and @held.size >= old @held.size

  if (position else @unused.pop()) is some(at) {
    @held[at] = content
    return at
  }

  @held.push(content)
  @held.size - 1
}

fn SlotTexts.remove(edit self, position: Int) {
  proved require every vacant in @unused { vacant != position }
  claim @held.size == old @held.size

  @held[position] = texts.empty
  @unused.push(position)
}
