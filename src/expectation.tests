fn rate(qualified: Int, mailed: Int) -> Outlook { Outlook { yield: Yield { qualified, mailed } } }

test "yields add up as fractions" {
  expected = expected_jurors([rate(1, 3), rate(2, 4), rate(0, 9)], [10, 5, 100])
  expect expected.text() == "35/6" and expected.rounded_down() == 5
  expect expected.is_at_least(5) and not expected.is_at_least(6)
}

test "those who have qualified count whole, and awaited summonses count as new ones do" {
  outlooks = [
    Outlook { ..rate(1, 3), qualified: 7, awaited: 4 },
    Outlook { ..rate(0, 9), qualified: 2, awaited: 50 },
  ]
  expect expected_jurors(outlooks, [0, 0]).text() == "31/3"
  expect expected_jurors(outlooks, [2, 5]).text() == "11/1"
}

expect expected_jurors([], []).text() == "0/1"

test "ten tenths are one juror, which floats would miss" {
  expected = expected_jurors(List.filled(10, rate(1, 10)), List.filled(10, 1))
  expect expected.text() == "1/1" and expected.is_at_least(1)
}

test "a sum that's too close to a whole juror for floats still falls short" {
  n = 1_000_000_000_000
  expected = expected_jurors([rate(n - 1, n), rate(1, n + 1)], [1, 1])
  expect expected.text() == "1000000000000999999999999/1000000000001000000000000"
  expect not expected.is_at_least(1) and expected.rounded_down() == 0
}

test "only a factor of both parts is canceled" {
  expected = expected_jurors([rate(4, 6)], [1])
  expect expected.cancel(Nat.from_u64(each(0, 3, 4, 5))) == expected
  expect expected.cancel(Nat.from_u64(2)) == expected_jurors([rate(2, 3)], [1])
}
