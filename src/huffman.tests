fn fewest_for(take limits: List<F64>, total: F64) -> Text {
  fewest_questions(edit limits, total).to_fixed(9)
}

test "names that take just their own specimens need a Huffman code" {
  expect fewest_for([1.0], 1.0) == "0.000000000"
  expect fewest_for([1.0, 1.0, 1.0, 1.0], 4.0) == "2.000000000"
  expect fewest_for([1.0, 4.0, 0.0, 2.0, 1.0], 8.0) == "1.750000000"
}

test "names that can take more leave others unused" {
  expect fewest_for([0.2, 1.0, 0.3], 1.0) == "0.000000000"
  expect fewest_for([0.2, 0.7, 0.4], 1.0) == "1.000000000"
}

test "a remainder that's only rounding gets no name" {
  expect 0.8 - 0.7 - 0.1 > 0.0
  expect fewest_for([0.05, 0.1, 0.7], 0.8) == "1.000000000"
}
