test "two numbers are packed exactly when both have at most 31 bits" {
  first = each(0, 1, (1 << 31) - 1, 1 << 31, Int.max_value())
  second = each(0, 1, (1 << 31) - 1, 1 << 31, Int.max_value())
  packed = Packed.of_pair(first, second)
  expect (packed is none) == (max(first, second).bit_width() > 31)
  if packed is some(pair) { expect pair.first() == first and pair.second() == second }
}

test "any single number is packed" (number: Natural) {
  expect Packed.of_single(number).single() == number
}
