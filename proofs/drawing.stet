// Says which tickets each group holds.

part of groups

spec fn Groups.tickets_above(self, number: Int) -> Int {
  require -1 <= number < group_count

  @by_number.items()[number + 1..].sum(group => group.total.value())
}

// A group's tickets follow those of the heavier groups, and it has as many as its members weigh.
spec fn Groups.holds_ticket(self, number: GroupNumber, ticket: Int) -> Bool {
  0
    <= ticket - @tickets_above(number)
    < @by_number.items()[number].members.sum(member => member.weight())
}

// The same, once the member at `avoided` has been taken out of its group's weight.
spec fn Groups.holds_ticket_without(
  self,
  avoided: Place,
  number: GroupNumber,
  ticket: Int,
) -> Bool {
  weight = @at(avoided)?.weight() else return false
  first = @tickets_above(number) - if avoided.group > number { weight } else { 0 }
  lost = if avoided.group == number { weight } else { 0 }
  0 <= ticket - first < @by_number.items()[number].members.sum(member => member.weight()) - lost
}

// All of a group's tickets come before those of any lighter group.
proof fn Groups.tickets_are_in_order(self) {
  require @is_valid()
  claim every heavier in 0..group_count {
    every lighter in 0..heavier {
      @tickets_above(heavier) + @by_number.items()[heavier].total.value() <= @tickets_above(lighter)
    }
  }
}

proof fn Groups.each_total_is_narrow(self) {
  require @is_valid(), @total.is_narrow()
  claim every group in @by_number.items() { group.total.low == group.total.value() }
}
