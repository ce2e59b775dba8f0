// An array with an item for each group number, which only takes memory for the items in use.

import ./places { GroupNumber, group_count }

// Every number that isn't in use shares the blank item, which comes first.
const blank = 0

// The `where` saves a guard on every access. If it were on SparseArray, a development build would
// test it after every change that's made through `own`.
type Table<T: Owned + Copy> { positions: [u8; group_count], stored: List<T> }
  where stored.size > blank and every number in 0..group_count { positions[number] < stored.size }

pub type SparseArray<T: Owned + Copy> {
  table: Table<T>,

  // Bit n is set if number n is in use.
  pub readonly used: u64,
}
  // No other item is shared.
  claim every a in 0..group_count {
    every b in 0..group_count {
      a == b or @table.positions[a] == blank or @table.positions[a] != @table.positions[b]
    }
  }

// Returns the array that this stands for.
pub spec fn SparseArray.items(self) -> [T] {
  opaque

  claim result.size == group_count

  @table.positions.map(position => @table.stored[position])
}

pub spec fn SparseArray.blank_item(self) -> T { @table.stored[blank] }

pub fn SparseArray.filled(take item: T) -> SparseArray<T> {
  claim every each in result.items() { identical(each, item) }

  SparseArray { table: Table { positions: [blank; group_count], stored: [item] }, used: 0 }
}

pub inline fn SparseArray.get(self, number: GroupNumber) -> read T {
  claim identical(result, @items()[number])

  @table.stored[@table.positions[number]]
}

pub inline fn SparseArray.is_in_use(self, number: GroupNumber) -> Bool {
  @table.positions[number] != blank
}

// This is `get` for a caller that will change the item.
pub inline fn SparseArray.own(self, number: GroupNumber) -> edit T {
  require @is_in_use(number)

  @table.stored[@table.positions[number]]
}

// A change that's made through `own` changes no other number's item.
pub proof fn SparseArray.follows_edit(self, was: SparseArray<T>, number: GroupNumber) {
  require was.is_in_use(number), @table.positions == was.table.positions
  require identical(
    @table.stored,
    was.table.stored.with_item_at(@table.positions[number], @get(number)),
  )
  claim identical(was.items()[number], was.get(number))
  claim identical(@items(), was.items().with_item_at(number, @get(number)))
}

// Gives a number its own copy of the blank item.
pub fn SparseArray.start_using(edit self, number: GroupNumber) {
  require not @is_in_use(number)
  claim identical(@items(), (old self).items())

  @table.stored.push(@table.stored[blank])
  @table.positions[number] = u8(@table.stored.size - 1)
  @used |= u64(1) << number
}

// Gives one number's item to another, and leaves the first with the blank one.
pub inline fn SparseArray.hand_over(edit self, from: GroupNumber, to: GroupNumber) {
  spec was = (old self).items()

  require @is_in_use(from), not @is_in_use(to)
  claim identical(@items(), was.with_item_at(from, was[to]).with_item_at(to, was[from]))

  @table.positions.swap(from, to)
  @used ^= (u64(1) << from) | (u64(1) << to)
}
