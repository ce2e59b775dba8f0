// Draws one member: first a group, by a ticket below the total, and then a member of that group.

part of groups

// Picks a member with a chance of exactly its weight over the total, or none if that total is zero.
pub inline fn Groups.draw(self, edit rng: Rng) -> Place? {
  claim (result is none) == (@total.value() == 0)
  claim if result is some(place) { @at(place) is some(member) and member.weight() > 0 }
  claim if result is none and @is_valid() {
    every key: K { not @has_weight(key) }
  }

  if @total == zero_total { return none }
  number = if @total.is_narrow() {
    @narrow_group_holding(rng.below(@total.low))
  } else {
    @draw_wide_group(edit rng)
  }

  @draw_member(edit rng, number)
}

// Draws as if the member at `avoided` had no weight, or returns none if no other member has any.
// Repeating `draw` wouldn't do, since that member may have nearly all of the total.
pub fn Groups.draw_other(self, edit rng: Rng, avoided: Place) -> Place? {
  claim if @is_valid() and result is some(place) {
    place != avoided and @at(place) is some(member) and member.weight() > 0
  }

  claim if @is_valid() and result is none {
    every place: Place { place == avoided or @at(place) is none or @weighs(place, 0) }
  }

  others_total = @total.value() - @member(avoided).weight()
  if others_total == 0 { return none }
  number = @group_holding_without(avoided, ticket_below(edit rng, others_total))

  // If this is the avoided member's group, it has another member of over half that weight. So more
  // than a third of these tries succeed.
  loop {
    place = @draw_member(edit rng, number)
    if place != avoided { return place }
  }
}

// Picks one of a group's members, with a chance of exactly its weight over the group's total.
inline fn Groups.draw_member(self, edit rng: Rng, number: GroupNumber) -> Place {
  members = @by_number.get(number).members

  // Each try accepts its member with a chance of weight / 2^number, which is at least a half.
  loop {
    position = rng.below(members.size)
    bar = rng.next() >> (64 - number)

    // This loads the member for the next try now, so that its cache miss overlaps this one's.
    members.prefetch(likely_next_below(rng, members.size))
    if bar < u64(members[position].weight()) { return Place { group: number, position } }
  }
}

fn Groups.draw_wide_group(self, edit rng: Rng) -> GroupNumber {
  @group_holding(ticket_below(edit rng, @total.value()))
}

// Each group holds as many tickets as its total. The heaviest come first, as they usually hold
// most.
inline fn Groups.group_holding(self, ticket: i128) -> GroupNumber {
  claim if @is_valid() and ticket >= 0 { @holds_ticket(result, ticket) }

  var number = @heaviest_group(), rest = ticket
  while rest >= @by_number.get(number).total.value() {
    invariant if @is_valid() and ticket >= 0 {
      rest >= 0 and rest + @tickets_above(number) == ticket
    }

    rest -= @by_number.get(number).total.value()
    number -= 1
  }

  number
}

// This is `group_holding` once the member at `avoided` has given up its tickets, which are taken to
// be the first of its group's.
fn Groups.group_holding_without(self, avoided: Place, ticket: i128) -> GroupNumber {
  claim if @is_valid() and ticket >= 0 { @holds_ticket_without(avoided, result, ticket) }

  (number, skipped) = (@group_holding(ticket), @member(avoided).weight())
  proof if @is_valid() { @tickets_are_in_order() }
  if number > avoided.group { number } else { @group_holding(ticket + skipped) }
}

// This is `group_holding` in 64 bits, for when the total is narrow.
inline fn Groups.narrow_group_holding(self, ticket: Int) -> GroupNumber {
  spec is_sound = @is_valid() and @total.is_narrow() and ticket >= 0

  claim if is_sound { @holds_ticket(result, ticket) }

  proof if is_sound { @each_total_is_narrow() }
  var number = @heaviest_group(), rest = ticket
  while rest >= @by_number.get(number).total.low {
    invariant if is_sound { rest >= 0 and rest + @tickets_above(number) == ticket }

    rest -= @by_number.get(number).total.low
    number -= 1
  }

  number
}

// Returns the last group that has members, or -1 if none does.
pub inline fn Groups.heaviest_group(self) -> Int {
  claim if @is_valid() { @tickets_above(result) == 0 }

  number = @nonempty.bit_width() - 1
  prove every group in @by_number.items()[number + 1..] { group.members.size == 0 }
  number
}

// Guesses the next `rng.below(size)`. It's almost always right, and is only used for a prefetch.
inline fn likely_next_below(rng: Rng, size: Size) -> Int {
  var ahead = copy rng
  Int(ahead.next().mul_high(u64(size)))
}

// Returns a number from 0 to `total - 1`, each equally likely.
fn ticket_below(edit rng: Rng, total: i128) -> i128 {
  claim 0 <= result < total

  if Int.of(total) is some(narrow) { return rng.below(narrow) }

  // At least half of these tries are in range.
  blocks = Int(total >> 63) + 1
  loop {
    ticket = (i128(rng.below(blocks)) << 63) + (rng.next() >> 1)
    if ticket < total { return ticket }
  }
}
