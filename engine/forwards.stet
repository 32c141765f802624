// An index of the names that a module forwards in bulk, through several levels of forwards.
//
// It holds hashes only, so a member that it gives for a name still has to be asked.

// The members are a tree in preorder: the module itself, and below each member the modules that it
// forwards. A member's descendants are the positions after its own, up to `end`.
pub data Member { module: u32, parent: u32, end: u32 }

pub type ForwardIndex {
  pub readonly members: List<Member>,
  unlisted: List<u32>,  // The members that could have any name, in order.
  // An entry is a member's position above `tag_bits` bits of a name's hash. They're grouped in
  // buckets by the hash's top bits, and each bucket is in order of position.
  pub readonly entries: List<u32>,
  starts: List<u32>,
  tag_bits: Bits,
  bucket_shift: Bits,
}

// A bucket with more entries than this is searched by halves.
pub const max_scanned_entries = 16

type Bits = Int where 0 <= it <= 32

// `hashes` has the hashes of each member's names, or none if it's unlisted. Returns none if there
// are too many names to number.
pub fn ForwardIndex.new(take members: List<Member>, hashes: [[u32]?]) -> ForwardIndex? {
  count = try u32.of(hashes.sum(listed => listed?.size else 0))
  tag_bits = 32 - u32(members.size).bit_width()
  bucket_shift = 32 - (count / 4).bit_width()

  // This is a counting sort, so it's as quick when thousands of members export the same name.
  var starts = List.filled((1 << (32 - bucket_shift)) + 2, u32(0)), unlisted = List<u32>()
  for position, listed in hashes {
    if listed is none { unlisted.push(u32(position)) }
    for hash in listed else continue { starts[(Int(hash) >> bucket_shift) + 2] += 1 }
  }

  for bucket in 2..starts.size { starts[bucket] += starts[bucket - 1] }
  var entries = List.filled(count, u32(0))
  for position, listed in hashes {
    for hash in listed else continue {
      edit next = starts[(Int(hash) >> bucket_shift) + 1]
      entries[next] = u32((position << tag_bits) | tag(hash, tag_bits))
      next += 1
    }
  }

  ForwardIndex { members, unlisted, entries, starts, tag_bits, bucket_shift }
}

inline fn tag(hash: u32, bits: Bits) -> Int { Int(hash) & ((1 << bits) - 1) }

// Returns the first listed member from `first` up to `end` that may export a name with this hash.
pub inline fn ForwardIndex.next_listed(self, hash: u32, first: Size, end: Size) -> Size? {
  bucket = Int(hash) >> @bucket_shift
  var entries = @entries[@starts[bucket]..@starts[bucket + 1]]
  if entries.size > max_scanned_entries {
    entries = entries[entries.partition_point(entry => Int(entry) >> @tag_bits < first)..]
  }

  for entry in entries {
    position = Int(entry) >> @tag_bits
    if tag(entry ^ hash, @tag_bits) == 0 and position >= first {
      return if position < end { position } else { none }
    }
  }

  none
}

// Returns the first unlisted member from `first` up to `end`.
pub inline fn ForwardIndex.next_unlisted(self, first: Size, end: Size) -> Size? {
  if @unlisted.is_empty() { return none }
  position = try @unlisted.get(@unlisted.partition_point(position => position < first))
  if position < end { Int(position) } else { none }
}

// The modules that the member forwards and that may have a name with this hash, in order.
pub fn ForwardIndex.sources_of(self, member: Size, hash: u32) -> List<u32> {
  var sources = List<u32>(), from = member + 1
  end = Int(@members[member].end)
  loop {
    listed = @next_listed(hash, from, end) else end
    var child = @next_unlisted(from, listed) else listed
    if child == end { return sources }
    while @members[child].parent != member { child = @members[child].parent }
    sources.push(@members[child].module)
    from = @members[child].end
  }
}
