// The flat hash index: one array of words, each of which says where a key is stored.
//
// It probes linearly, and a removal leaves a tombstone instead of shifting its neighbors. So a key
// keeps its slot until the index is rebuilt, and a member that remembers its slot can be moved
// without being hashed or searched for.

// From the top, a slot in use has a one, 15 bits of the key's hash, a group and a position. The
// 2^42 members that would overflow a position need about 100 TB.
const position_bits = 42
const place_bits = 48
const position_mask: u64 = (1 << position_bits) - 1
const place_mask: u64 = (1 << place_bits) - 1
const in_use: u64 = 1 << 63

const empty: u64 = 0
const tombstone: u64 = 1

const min_slots = 8

pub type GroupNumber = Int where 0 <= it < 1 << (place_bits - position_bits)
pub type Position = Int where 0 <= it < 1 << position_bits
pub data Place { group: GroupNumber, position: Position }

// `occupied` counts the slots that aren't empty, including tombstones.
pub type Slots { words: List<u64>, occupied: Size } where words.size >= min_slots

// Returns an empty index that this many keys would leave at most half full.
pub fn Slots.new(key_count: Size) -> Slots {
  var size = min_slots
  while size < 2 * key_count { size *= 2 }
  Slots { words: List.filled(size, empty), occupied: 0 }
}

// A quarter of the slots stay empty, so that every search soon ends.
pub fn Slots.has_room(self, more: Size) -> Bool { @occupied + more <= @words.size / 4 * 3 }

// Returns the place that was inserted with this hash and holds the wanted key.
pub fn Slots.find(self, hash: u64, holds_key: fn(Place) -> Bool) -> Place? {
  var slot = @home(hash)
  loop {
    word = @words[slot]
    if (word & ~place_mask) == tag(hash) and holds_key(unpack(word)) { return unpack(word) }
    if word == empty { return none }
    slot = @after(slot)
  }
}

// Records the place of a key that isn't in the index yet, and returns its slot.
pub fn Slots.insert(edit self, hash: u64, place: Place) -> Size {
  require @has_room(1)

  var slot = @home(hash)
  while @words[slot] >= in_use { slot = @after(slot) }
  @occupied += Int(@words[slot] == empty)
  @words[slot] = tag(hash) | pack(place)
  slot
}

// Records that a slot's key has moved.
pub fn Slots.repoint(edit self, slot: Size, place: Place) {
  @words[slot] = (@words[slot] & ~place_mask) | pack(place)
}

pub fn Slots.remove(edit self, slot: Size) {
  @words[slot] = tombstone
  if @words[@after(slot)] != empty { return }

  // No search has to get past the tombstones at the end of a run.
  var last = slot
  while @words[last] == tombstone {
    @words[last] = empty
    @occupied -= 1
    last = @before(last)
  }
}

// Starts to load a slot into the cache.
pub fn Slots.prefetch(self, slot: Size) { @words.prefetch(slot) }

// Returns the slot where a search begins. The number of slots is a power of two, so a mask wraps
// around.
pub fn Slots.home(self, hash: u64) -> Size { Int(hash & u64(@words.size - 1)) }
fn Slots.after(self, slot: Size) -> Size { (slot + 1) & (@words.size - 1) }
fn Slots.before(self, slot: Size) -> Size { (slot + @words.size - 1) & (@words.size - 1) }

fn tag(hash: u64) -> u64 { in_use | (hash & ~place_mask) }

fn pack(place: Place) -> u64 { (u64(place.group) << position_bits) | u64(place.position) }

fn unpack(word: u64) -> Place {
  Place { group: Int((word & place_mask) >> position_bits), position: Int(word & position_mask) }
}
