// An index of the names that a module forwards in bulk, through every level of forwards.
//
// It holds hashes only, so a node that it gives for a name still has to be asked.

// The nodes are the module itself, and then each that it reaches, once and breadth first. So
// their `parent`s make the route that a search would find.
pub data Node { module: u32, parent: u32 }

pub type ForwardIndex {
  pub readonly nodes: List<Node>,
  source_count: Size,  // This many nodes, after the first, are the module's own sources.
  other_forwarders: Map<u32, List<u32>>,  // The nodes that forward one, besides its parent.
  unlisted: List<u32>,  // The nodes that could have any name, in order.
  // An entry is a node's position above `tag_bits` bits of a name's hash. They're grouped in
  // buckets by the hash's top bits, and each bucket is in order of position.
  pub readonly entries: List<u32>,
  starts: List<u32>,
  tag_bits: Bits,
  bucket_shift: Bits,
}

// A bucket with more entries than this is searched by halves.
pub const max_scanned_entries = 16

type Bits = Int where 0 <= it <= 32

// `hashes` has the hashes of each node's names, or none if it's unlisted. Returns none if there
// are too many names to number.
pub fn ForwardIndex.new(
  take nodes: List<Node>,
  take other_forwarders: Map<u32, List<u32>>,
  hashes: [[u32]?],
) -> ForwardIndex? {
  count = try u32.of(hashes.sum(listed => listed?.size else 0))
  tag_bits = 32 - u32(nodes.size).bit_width()
  bucket_shift = 32 - (count / 4).bit_width()

  // This is a counting sort, so it's as quick when thousands of nodes export the same name.
  var starts = List.filled((1 << (32 - bucket_shift)) + 2, u32(0)), unlisted = List<u32>()
  for position, listed in hashes {
    if listed is none { unlisted.push(u32(position)) }
    for hash in listed else continue { starts[(Int(hash) >> bucket_shift) + 2] += 1 }
  }

  for bucket in 2..starts.size { starts[bucket] += starts[bucket - 1] }
  var entries = List.filled(count, u32(0))
  for position, listed in hashes {
    for hash in listed else continue {
      edit next = starts[(Int(hash) >> bucket_shift) + 1]
      entries[next] = u32((position << tag_bits) | tag(hash, tag_bits))
      next += 1
    }
  }

  source_count = nodes[1..].count(node => node.parent == 0)
  ForwardIndex {
    nodes,
    source_count,
    other_forwarders,
    unlisted,
    entries,
    starts,
    tag_bits,
    bucket_shift,
  }
}

inline fn tag(hash: u32, bits: Bits) -> Int { Int(hash) & ((1 << bits) - 1) }

pub fn ForwardIndex.is_complete(self) -> Bool { @unlisted.is_empty() }

// Returns the first node from `first` on that may have a name with this hash.
pub inline fn ForwardIndex.next_candidate(self, hash: u32, first: Size) -> Size? {
  listed = @next_listed(hash, first)
  if @is_complete() { return listed }
  unlisted =
    @unlisted.get(@unlisted.partition_point(position => position < first)) else return listed
  min(Int(unlisted), listed else @nodes.size)
}

inline fn ForwardIndex.next_listed(self, hash: u32, first: Size) -> Size? {
  bucket = Int(hash) >> @bucket_shift
  var entries = @entries[@starts[bucket]..@starts[bucket + 1]]
  if entries.size > max_scanned_entries {
    entries = entries[entries.partition_point(entry => Int(entry) >> @tag_bits < first)..]
  }

  for entry in entries {
    position = Int(entry) >> @tag_bits
    if tag(entry ^ hash, @tag_bits) == 0 and position >= first { return position }
  }

  none
}

// The module's own sources that a search for a name with this hash has to ask, in order. Returns
// none if it would be as quick to ask them all.
pub fn ForwardIndex.sources_of(self, hash: u32) -> List<u32>? {
  var node = @next_candidate(hash, 1) else return List<u32>()
  if @next_candidate(hash, node + 1) is none {
    // Nothing can hide a lone candidate, so only the first route to it matters.
    while node > @source_count { node = @nodes[node].parent }
    return [@nodes[node].module]
  }

  var reached = Set.of([u32(node)])
  while @next_candidate(hash, node + 1) is some(next) {
    if reached.size >= @source_count { return none }
    reached.add(u32(next))
    node = next
  }

  @sources_above(reached)
}

// Follows every route back from these nodes to the module's own sources, unless that takes more
// steps than it has sources.
fn ForwardIndex.sources_above(self, take reached: Set<u32>) -> List<u32>? {
  var at: Size = 0, steps = 0, sources = List<u32>()
  while at < reached.size {
    node = reached.key_at(at)
    at += 1
    if node <= @source_count {
      sources.push(node)
      continue
    }

    steps += 1 + (@other_forwarders.get(node)?.size else 0)
    if steps > @source_count { return none }
    reached.add(@nodes[node].parent)
    if @other_forwarders.get(node) is some(others) { reached.extend(others) }
  }

  sources.sorted().map(source => @nodes[source].module)
}
