import ./shares { max_people }

fn open(summonses: Count, returned: Count, qualified: Count = 0) -> OrderLine {
  OrderLine { is_closed: false, summonses, returned, qualified }
}

const four_in_five = ReturnRate { mailed: 100, returned: 80 }

test "returns stand for more than their number, rounded up" {
  expect [0, 30, 32, 79, 80, 90].map(returned => awaited(open(100, returned), four_in_five))
    == [100, 62, 60, 1, 0, 0]
}

test "nothing is awaited of a closed order, or where nothing has ever come back" {
  expect awaited(OrderLine { ..open(100, 30), is_closed: true }, four_in_five) == 0
  expect awaited(open(100, each(0, 30)), ReturnRate { mailed: each(0, 100), returned: 0 }) == 0
}

test "each order is rounded by itself, and one that's all back takes nothing from another" {
  orders = [open(100, 30, 10), open(100, 30, 5), open(10, 10, 1)]
  expect tally(orders, four_in_five) == Tally { summonses: 210, qualified: 16, awaited: 124 }
}

test "the largest numbers fit" {
  years = 1_000_000 * max_people
  expect awaited(open(max_people, max_people), ReturnRate { mailed: years, returned: 1 }) == 0
  expect awaited(open(max_people, max_people - 1), ReturnRate { mailed: years, returned: years })
    == 1
}
