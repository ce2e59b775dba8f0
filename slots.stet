// The flat hash index: one array of slots, each of which has a key's fingerprint and says where
// that key is stored. It probes linearly, and a removal closes its gap, so searches stay short.

import ./fingerprints { Fingerprint, Probe }
import ./packed { Packed }

// The 2^42 members that would overflow a position need over 100 TB.
const position_bits = 42
const empty = Packed.of_single(Int.max_value())

const min_slots = 8

pub type Weight = Int where it >= 0
pub type GroupNumber = Int where 0 <= it < 64
pub type Position = Int where 0 <= it < 1 << position_bits
pub data Place { group: GroupNumber, position: Position }

pub fn group_of(weight: Weight) -> GroupNumber { weight.bit_width() }

// `word` has a copy of the key's weight and its position, or just its place if those don't fit.
data Slot<F: Fingerprint> { fingerprint: F, word: Packed }

pub type Slots<F: Fingerprint> { items: List<Slot<F>>, occupied: Size }
  where items.size >= min_slots

// Returns an empty index that this many keys would leave at most half full.
pub fn Slots.new(key_count: Size) -> Slots<F> {
  var size = min_slots
  while size < 2 * key_count { size *= 2 }
  Slots { items: List.filled(size, Slot { fingerprint: F.from_word(0), word: empty }), occupied: 0 }
}

// A quarter of the slots stay empty, so that every search soon ends.
pub fn Slots.has_room(self, more: Size) -> Bool { @occupied + more <= @items.size / 4 * 3 }

// Returns the slot of the wanted key. It only asks `holds_key` if the fingerprint isn't exact.
pub inline fn Slots.find(self, probe: Probe<F>, holds_key: fn(Place) -> Bool) -> Size? {
  var slot = @home(probe)
  if F.is_wide { @items.prefetch(slot + 2) }
  while @items[slot].word != empty {
    if @items[slot].fingerprint == probe.fingerprint {
      if probe.fingerprint.is_exact() or holds_key(@place(slot)) { return slot }
    }

    slot = @after(slot)
  }

  none
}

pub inline fn Slots.place(self, slot: Size) -> Place {
  word = @items[slot].word
  if word.is_pair() {
    return Place { group: group_of(word.first()), position: word.second() }
  }

  Place { group: word.single() >> position_bits, position: word.single() % (1 << position_bits) }
}

// Returns the slot's copy of its key's weight, or none if it had no room for one.
pub inline fn Slots.weight(self, slot: Size) -> Weight? {
  word = @items[slot].word
  if not word.is_pair() { return none }
  word.first()
}

// Records a key that isn't in the index yet, and returns its slot.
pub fn Slots.insert(edit self, probe: Probe<F>, weight: Weight, position: Position) -> Size {
  require @has_room(1)

  var slot = @home(probe)
  while @items[slot].word != empty { slot = @after(slot) }
  @occupied += 1
  @items[slot] = Slot { fingerprint: probe.fingerprint, word: pack(weight, position) }
  slot
}

// Records that a slot's key has moved, or has a new weight.
pub inline fn Slots.update(edit self, slot: Size, weight: Weight, position: Position) {
  @items[slot].word = pack(weight, position)
}

// Overwrites a slot that's no longer wanted with the next key whose search has to pass it, and
// returns the slot that this key came from, which has to be filled in turn. If there's no such key,
// it empties the slot and returns none.
pub inline fn Slots.fill_gap(edit self, gap: Size) -> Size? {
  var next = @after(gap)
  while @items[next].word != empty {
    if @distance(@home(Probe.of(@items[next].fingerprint)), next) >= @distance(gap, next) {
      @items[gap] = @items[next]
      return next
    }

    next = @after(next)
  }

  @items[gap].word = empty
  @occupied -= 1
  none
}

// Starts to load a slot into the cache.
pub fn Slots.prefetch(self, slot: Size) { @items.prefetch(slot) }

// Returns the slot where a search begins.
pub inline fn Slots.home(self, probe: Probe<F>) -> Size {
  Int(probe.hash.mul_high(u64(@items.size)))
}

// The number of slots is a power of two, so a mask wraps around.
fn Slots.after(self, slot: Size) -> Size { (slot + 1) & (@items.size - 1) }

fn Slots.distance(self, from: Size, to: Size) -> Size {
  (to + @items.size - from) & (@items.size - 1)
}

inline fn pack(weight: Weight, position: Position) -> Packed {
  Packed.of_pair(weight, position)
    else Packed.of_single((group_of(weight) << position_bits) + position)
}
