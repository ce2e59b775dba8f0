// An array with an item for each group number, which only takes memory for the items in use.

import ./slots { GroupNumber }

// Every number that isn't in use shares the blank item, which comes first.
const blank = 0

pub type SparseArray<T: Owned + Copy> {
  positions: [u8; 64],
  stored: List<T>,

  // Bit n is set if number n is in use.
  pub readonly used: u64,
} where stored.size > blank and every number in 0..64 { positions[number] < stored.size }
  claim every a in 0..64 {
    every b in 0..64 {
      a == b or @positions[a] == blank or @positions[a] != @positions[b]
    }
  }

// Returns the array that this stands for.
pub spec fn SparseArray.items(self) -> [T] {
  opaque

  claim result.size == 64

  @positions.map(position => @stored[position])
}

pub spec fn SparseArray.blank_item(self) -> T { @stored[blank] }

pub fn SparseArray.filled(take item: T) -> SparseArray<T> {
  claim every each in result.items() { identical(each, item) }

  SparseArray { positions: [blank; 64], stored: [item], used: 0 }
}

pub inline fn SparseArray.get(self, number: GroupNumber) -> read T {
  claim identical(result, @items()[number])

  @stored[@positions[number]]
}

pub inline fn SparseArray.is_in_use(self, number: GroupNumber) -> Bool {
  @positions[number] != blank
}

// This is `get` for a caller that will change the item.
pub inline fn SparseArray.own(self, number: GroupNumber) -> edit T {
  require @is_in_use(number)

  @stored[@positions[number]]
}

// A change that's made through `own` changes no other number's item.
pub proof fn SparseArray.follows_edit(self, was: SparseArray<T>, number: GroupNumber) {
  require was.is_in_use(number), @positions == was.positions
  require identical(@stored, was.stored.with_item_at(@positions[number], @get(number)))
  claim identical(was.items()[number], was.get(number))
  claim identical(@items(), was.items().with_item_at(number, @get(number)))
}

// Gives a number its own copy of the blank item.
pub fn SparseArray.start_using(edit self, number: GroupNumber) {
  require not @is_in_use(number)
  claim identical(@items(), (old self).items())

  @positions[number] = u8(@stored.size)
  @stored.push(@stored[blank])
  @used |= u64(1) << number
}

// Gives one number's item to another, and leaves the first with the blank one.
pub inline fn SparseArray.hand_over(edit self, from: GroupNumber, to: GroupNumber) {
  spec was = (old self).items()

  require @is_in_use(from), not @is_in_use(to)
  claim identical(@items(), was.with_item_at(from, was[to]).with_item_at(to, was[from]))

  @positions.swap(from, to)
  @used ^= (u64(1) << from) | (u64(1) << to)
}
