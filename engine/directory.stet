// Finds a module's position by its name.

import ../format/names

pub type Directory {
  text: Text = "",  // Every name, one after another.
  ends: List<Size> = [0],
  slots: List<Slot> = List.filled(8, vacant),  // A power of two, and at most half of them in use.
}

// A tag is a name's hash with its low bit set.
data Slot { tag: u32, position: u32 }
const vacant = Slot { tag: 0, position: 0 }

pub fn Directory.new() -> Directory { Directory {} }

pub inline fn Directory.name(self, position: Size) -> Str {
  @text[@ends[position]..@ends[position + 1]]
}

pub inline fn Directory.prefetch_name(self, position: Size) {
  @text.bytes.prefetch(@ends[position])
  @text.bytes.prefetch(@ends[position + 1] - 1)
}

pub inline fn Directory.find(self, name: [u8]) -> u32? {
  // A module is never taken for another, whatever their hashes are.
  claim if result is some(position) { @text.bytes[@ends[position]..@ends[position + 1]] == name }

  tag = names.hash(name) | 1
  var at = Int(tag >> 1)
  loop {
    slot = @slots[at & (@slots.size - 1)]
    if slot.tag == tag {
      position = Int(slot.position)
      if names.same(@text.bytes[@ends[position]..@ends[position + 1]], name) {
        return slot.position
      }
    }

    if slot.tag == 0 { return none }
    at += 1
  }
}

// Gives a new name the next position.
pub fn Directory.add(edit self, name: Str) {
  if @ends.size * 2 > @slots.size {
    for slot in replace(edit @slots, List.filled(@slots.size * 2, vacant)) {
      if slot.tag != 0 { @place(slot) }
    }
  }

  @place(Slot { tag: names.hash(name) | 1, position: u32(@ends.size - 1) })
  @text.add(name)
  @ends.push(@text.size)
}

inline fn Directory.place(edit self, slot: Slot) {
  var at = Int(slot.tag >> 1)
  while @slots[at & (@slots.size - 1)].tag != 0 { at += 1 }
  @slots[at & (@slots.size - 1)] = slot
}
