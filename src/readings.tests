fn hundredths(text: Str) -> (Int, Int)? {
  (low, high) = try parse_ends(text)
  (try low.in_steps(2), try high.in_steps(2))
}

test "each way to write a range" {
  expect hundredths(each("6.2-70", "6.2..70", "6.2–70", "6.20 - 70", "06.2 .. 70.0")) == (620, 7000)
  expect hundredths(each("-5--1", "-5..-1", "-5 - -1")) == (-500, -100)
  expect hundredths("-0.05-1") == (-5, 100)
  expect hundredths("-7") == (-700, -700)
}

test "what isn't a range" {
  expect parse_ends(
    each("", "-", "5-", "..5", "1...5", "1-2-3", "1.", ".5", "1,5", "1e3", "--5", "- 5", "5 mm")
  ) is none
}

test "a reading has at most 18 digits" {
  expect hundredths("9999999999999999.99") is not none
  expect hundredths(each("10000000000000000", "-10000000000000000", "9".repeat(40))) is none
}

test "a reading is written with all of its places" {
  expect format(625, 2) == "6.25"
  expect format(-5, 2) == "-0.05"
  expect format(70, 1) == "7.0"
  expect format(0, 0) == "0"
}

test "a range that's written reads back" (low: Reading, high: Reading, places: u8) {
  (first, second) = parse_ends("{format(low, places)}-{format(high, places)}") else panic("unread")
  expect first.in_steps(places) == low and second.in_steps(places) == high
}
