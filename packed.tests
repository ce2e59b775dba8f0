test "two numbers are packed exactly when they fit in 31 and 32 bits" {
  first = each(0, 1, (1 << 31) - 1, 1 << 31, Int.max_value())
  second = each(0, 1, (1 << 31) - 1, 1 << 31, (1 << 32) - 1, 1 << 32, Int.max_value())
  packed = Packed.of_pair(first, second)
  expect (packed is none) == (first.bit_width() > 31 or second.bit_width() > 32)
  if packed is some(pair) { expect pair.first() == first and pair.second() == second }
}

test "any single number is packed" (number: Natural) {
  expect Packed.of_single(number).single() == number
}
