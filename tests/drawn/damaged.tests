// Random damage to a module's bytes.

import random { Rng }
import ../plain/image { Image }

pub fn damaged(edit rng: Rng, bytes: [u8]) -> List<u8> {
  var result = copy bytes
  at = rng.below(bytes.size)
  match rng.below(4) {
    0 => result.truncate(at)
    1 => result[at..min(at + rng.below(12), bytes.size)].fill(0xff)
    else => result[at] = u8(rng.below([24, 256][rng.below(2)]))
  }

  if has_loop(result) { bytes } else { result }
}

// Damage can make a valid endless loop, which a runtime would rightly run forever.
fn has_loop(bytes: [u8]) -> Bool {
  var image = Image(bytes) catch _ { return false }
  image.open() catch _ { return false }
  for index in 0..=image.setup_index() {
    body = image.decode(index) catch _ { continue }
    for at, instruction in body.code {
      if instruction is :jump(target) | :jump_if(_, target) | :jump_unless(_, target)
          and target <= at {
        return true
      }
    }
  }

  false
}
