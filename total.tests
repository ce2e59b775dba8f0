test "a total is the exact sum of its changes" (changes: List<Int>) {
  var total = zero_total, sum: i128 = 0
  for change in changes {
    total.add(change)
    sum += change
    expect total.value() == sum
    expect total.is_narrow() == (total.low == sum)
  }
}
