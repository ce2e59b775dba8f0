test "it agrees with a plain array" (changes: List<(GroupNumber, GroupNumber, Int)>) {
  var sparse = SparseArray.filled(-1), plain = [-1; group_count]
  for (number, other, item) in changes {
    if not sparse.is_in_use(number) and sparse.is_in_use(other) {
      sparse.hand_over(other, number)
      plain.swap(other, number)
    } else {
      if not sparse.is_in_use(number) { sparse.start_using(number) }
      sparse.own(number) = item
      plain[number] = item
    }

    for n in 0..group_count {
      expect sparse.get(n) == plain[n]
      expect sparse.is_in_use(n) == (((sparse.used >> n) & 1) == 1)
    }
  }
}

test "every number can be in use at once" {
  var sparse = SparseArray.filled(-1)
  for number in reverse 0..group_count {
    sparse.start_using(number)
    sparse.own(number) = number
  }

  for number in 0..group_count { expect sparse.get(number) == number }
}
