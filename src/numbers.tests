expect [2, 10, 11].map(number => cardinal(number)) == ["two", "ten", "11"]

expect [1, 10, 11, 21, 22, 23, 112].map(number => ordinal(number))
  == ["first", "tenth", "11th", "21st", "22nd", "23rd", "112th"]

expect read_minimum("3+") == 3

test "a number reads back" (number: Size) {
  expect read_cardinal(cardinal(number)) == number
  expect read_ordinal(ordinal(number + 1)) == number + 1
}

test "a signed, partial or oversized number isn't a number" {
  expect not is_number(each("", "-1", "+1", "+", "th", "north", "2x", "9223372036854775808"))
}
