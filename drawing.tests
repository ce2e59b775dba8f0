test "each group holds exactly as many tickets as its members weigh" (weights: List<u8>) {
  var groups = Groups<Int>.new(), held = [0; group_count]
  for key, weight in weights { groups.push(key, weight, 0) }
  for ticket in 0..groups.total.value() {
    number = groups.group_holding(ticket)
    expect groups.narrow_group_holding(Int(ticket)) == number
    held[number] += 1
  }

  for number in 0..group_count {
    expect held[number] == groups.by_number.get(number).members.sum(member => member.weight())
  }
}

test "tickets fill their whole range evenly, however wide it is" {
  sixth = i128(1) << each(1, 60, 61, 62, 63, 100)
  var rng = random.new(1), counts = [0; 6], odd = 0
  for _ in 0..6_000 {
    ticket = ticket_below(edit rng, 6 * sixth)
    counts[Int(ticket / sixth)] += 1
    odd += Int(ticket % 2)
  }

  // These bounds are about four standard deviations.
  expect counts.all(count => 885 < count < 1_115)
  expect 2_845 < odd < 3_155
}
