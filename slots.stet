// The flat hash index: one array of slots, each of which has a key's fingerprint and says where
// that key is stored. It probes linearly, and a removal closes its gap, so searches stay short.

import ./fingerprints { Fingerprint, Probe }
import ./packed { Packed }
import ./places { Place, Position, Weight, group_count, group_of, position_bits, position_count }

const empty = Packed.of_single(Int.max_value())
const min_slots = 8

// `word` has a copy of the key's weight and its position, or just its place if those don't fit.
data Slot<F: Fingerprint> { fingerprint: F, word: Packed }

pub type Slots<F: Fingerprint> { items: List<Slot<F>>, occupied: Size }
  where items.size >= min_slots
  claim is_power_of_two(@items.size)
  claim 4 * @occupied <= 3 * @items.size

pub spec fn Slots.is_valid(self) -> Bool {
  opaque

  @occupied == @items.count(item => item.word != empty) and has_no_holes(@items)
}

// What a slot that isn't empty says, however that's packed.
pub spec data Entry<F: Fingerprint> { fingerprint: F, place: Place, weight: Int? }

pub spec fn Entry.describes(self, weight: Weight, position: Int) -> Bool {
  @place.group == group_of(weight)
    and @place.position == position
    and (@weight is none or @weight == weight)
}

pub spec fn Slots.entry(self, slot: Int) -> Entry<F>? {
  opaque

  if slot < 0 or slot >= @items.size or @items[slot].word == empty { return none }
  item = @items[slot]
  Entry { fingerprint: item.fingerprint, place: place_in(item.word), weight: weight_in(item.word) }
}

spec fn place_in(word: Packed) -> Place {
  opaque

  if word.is_pair() {
    return Place { group: group_of(word.first()), position: word.second() }
  }

  Place {
    group: word.single() / position_count % group_count,
    position: word.single() % position_count,
  }
}

spec fn weight_in(word: Packed) -> Int? {
  opaque

  if word.is_pair() { some(word.first()) } else { none }
}

pub spec fn Slots.differs_only_at(self, was: Slots<F>, slot: Int) -> Bool {
  every other: Size { other == slot or identical(@entry(other), was.entry(other)) }
}

pub spec fn Slots.is_update_of(
  self,
  was: Slots<F>,
  slot: Int,
  weight: Weight,
  position: Int,
) -> Bool {
  @differs_only_at(was, slot)
    and was.entry(slot) is some(previous)
    and @entry(slot) is some(entry)
    and entry.fingerprint == previous.fingerprint
    and entry.describes(weight, position)
}

// No search meets an empty slot on the way to its key.
spec fn has_no_holes<F: Fingerprint>(items: [Slot<F>]) -> Bool {
  every slot in 0..items.size {
    every passed in 0..items.size {
      if items[slot].word != empty and items[passed].word == empty {
        not is_on_the_way(passed, home_of(items[slot].fingerprint.spread(), items.size), slot)
      }
    }
  }
}

spec fn is_on_the_way(slot: Int, from: Int, to: Int) -> Bool {
  if from <= to { from <= slot < to } else { slot >= from or slot < to }
}

spec fn home_of(hash: u64, size: Int) -> Int {
  opaque

  claim if size > 0 { 0 <= result < size }

  Int(hash) * size / (1 << 64)
}

spec fn is_power_of_two(size: Int) -> Bool {
  opaque

  0 < size <= 1 << 62 and size & (size - 1) == 0
}

// Returns an empty index that this many keys would leave at most half full.
pub fn Slots.new(key_count: Size) -> Slots<F> {
  claim result.is_valid() and every slot: Size { result.entry(slot) is none }
  claim result.room() >= key_count

  var size = min_slots
  while size < 2 * key_count { size *= 2 }

  Slots { items: List.filled(size, Slot { fingerprint: F.from_word(0), word: empty }), occupied: 0 }
}

// A quarter of the slots stay empty, so that every search soon ends.
pub fn Slots.has_room(self, more: Size) -> Bool { @occupied + more <= @items.size / 4 * 3 }

// Returns how many more keys it can take.
pub spec fn Slots.room(self) -> Int { @items.size / 4 * 3 - @occupied }

// Returns the slot of the wanted key. It only asks `holds_key` if the probe isn't exact.
pub inline fn Slots.find(self, probe: Probe<F>, holds_key: fn(Place) -> Bool) -> Size? {
  claim if result is some(slot) {
    @entry(slot) is some(entry)
      and entry.fingerprint == probe.fingerprint
      and (probe.is_exact or holds_key(entry.place))
  }

  claim if result is none and @is_valid() {
    every slot: Size {
      if @entry(slot) is some(entry) and entry.fingerprint == probe.fingerprint {
        not probe.is_exact and not holds_key(entry.place)
      }
    }
  }

  var slot = @home(probe)
  if F.is_wide { @items.prefetch(slot + 2) }
  while @items[slot].word != empty {
    // The search wraps around, so it stays inside the array.
    invariant slot < @items.size
    invariant every passed: Size {
      if is_on_the_way(passed, @home(probe), slot)
          and @entry(passed) is some(entry)
          and entry.fingerprint == probe.fingerprint {
        not probe.is_exact and not holds_key(entry.place)
      }
    }

    if @items[slot].fingerprint == probe.fingerprint {
      if probe.is_exact or holds_key(@place(slot)) { return slot }
    }

    slot = @after(slot)
  }

  none
}

pub inline fn Slots.place(self, slot: Size) -> Place {
  claim if @entry(slot) is some(entry) { result == entry.place }

  word = @items[slot].word
  if word.is_pair() {
    return Place { group: group_of(word.first()), position: word.second() }
  }

  Place { group: word.single() >> position_bits, position: word.single() % position_count }
}

// Returns the slot's copy of its key's weight, or none if it had no room for one.
pub inline fn Slots.weight(self, slot: Size) -> Weight? {
  claim if @entry(slot) is some(entry) { result == entry.weight }

  word = @items[slot].word
  if not word.is_pair() { return none }
  word.first()
}

// Records a key that isn't in the index yet, and returns its slot.
pub fn Slots.insert(edit self, probe: Probe<F>, weight: Weight, position: Position) -> Size {
  require @has_room(1)
  claim @room() == (old self).room() - 1
  claim if (old self).is_valid() { @is_valid() }
  claim (old self).entry(result) is none and @differs_only_at(old self, result)
  claim @entry(result) is some(entry)
    and entry.fingerprint == probe.fingerprint
    and entry.describes(weight, position)

  var slot = @home(probe)
  while @items[slot].word != empty {
    invariant slot < @items.size
    invariant every passed in 0..@items.size {
      if is_on_the_way(passed, @home(probe), slot) { @items[passed].word != empty }
    }

    slot = @after(slot)
  }

  @occupied += 1
  @items[slot] = Slot { fingerprint: probe.fingerprint, word: pack(weight, position) }
  slot
}

// Records that a slot's key has moved, or has a new weight.
pub inline fn Slots.update(edit self, slot: Size, weight: Weight, position: Position) {
  claim if (old self).is_valid() and (old self).entry(slot) is not none {
    @is_valid() and @is_update_of(old self, slot, weight, position)
  }

  @items[slot].word = pack(weight, position)
}

// Overwrites a slot that's no longer wanted with the next key whose search has to pass it, and
// returns the slot that this key came from, which has to be filled in turn. If there's no such key,
// it empties the slot and returns none.
pub inline fn Slots.fill_gap(edit self, gap: Size) -> Size? {
  spec was_valid = (old self).is_valid() and (old self).entry(gap) is not none

  claim if was_valid { @is_valid() and result != gap }
  claim @differs_only_at(old self, gap)
  claim if result is some(next) {
    @entry(gap) is not none and identical(@entry(gap), (old self).entry(next))
  } else {
    @entry(gap) is none
  }

  // Some slot is empty, so this can't come back round to the gap.
  spec free = @items.find_where(item => item.word == empty) else 0

  var next = @after(gap)
  while @items[next].word != empty {
    invariant if was_valid { next != gap and not is_on_the_way(free, gap, next) }
    invariant every passed in 0..@items.size {
      if was_valid and passed != gap and is_on_the_way(passed, gap, next) {
        not is_on_the_way(gap, home_of(@items[passed].fingerprint.spread(), @items.size), passed)
      }
    }

    if @distance(@home(Probe.of(@items[next].fingerprint)), next) >= @distance(gap, next) {
      @items[gap] = @items[next]
      return next
    }

    next = @after(next)
  }

  @items[gap].word = empty
  @occupied -= 1
  none
}

// Starts to load a slot into the cache.
pub fn Slots.prefetch(self, slot: Size) { @items.prefetch(slot) }

// Returns the slot where a search begins.
pub inline fn Slots.home(self, probe: Probe<F>) -> Size {
  claim result == home_of(probe.fingerprint.spread(), @items.size)

  Int(probe.hash.mul_high(u64(@items.size)))
}

// The number of slots is a power of two, so a mask wraps around.
fn Slots.after(self, slot: Size) -> Size {
  claim if slot < @items.size {
    result == if slot + 1 == @items.size { 0 } else { slot + 1 }
  }

  (slot + 1) & (@items.size - 1)
}

fn Slots.distance(self, from: Size, to: Size) -> Size {
  claim if from < @items.size and to < @items.size {
    result == if from <= to { to - from } else { to + @items.size - from }
  }

  (to + @items.size - from) & (@items.size - 1)
}

inline fn pack(weight: Weight, position: Position) -> Packed {
  claim result != empty and place_in(result) == Place { group: group_of(weight), position }
  claim weight_in(result) is none or weight_in(result) == weight

  Packed.of_pair(weight, position)
    else Packed.of_single((group_of(weight) << position_bits) + position)
}
