test "a whole number reads back, with or without its commas" (number: u32) {
  expect whole_number("{number}") == Int(number)
  expect whole_number(" {Int(number).with_commas()}\u{a0}") == Int(number)
}

test "nothing else is taken for a whole number" {
  typed = each("", " ", "195.5", "195,5", "1,95", ",195", "-195", "1e3", "19 5", "195 mm")
  expect whole_number(typed) is none
  expect whole_number("9".repeat(30)) is none
}
