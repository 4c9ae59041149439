test "the most oils that a contest takes can all be poured twice" {
  var pours = List<Pour>()
  for i in 1..max_oils {
    pours.push(Pour { oil_id: "{i}", first: 99 + i, second: 1000 - i })
  }

  expect [unused_code(pours, 0), unused_code(pours, 1), unused_code(pours, 2)] == [549, 550, 549]
}
