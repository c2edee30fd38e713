// How far a week's orders to one area have come: who has qualified, and what's still awaited.
import sql { Row }
import ./shares { Count }

// One order's summonses to the area. `returned` counts all four kinds of return.
pub data OrderLine { is_closed: Bool, summonses: Count, returned: Count, qualified: Count }
  where qualified <= returned <= summonses

pub OrderLine is Row

// How many of the summonses in the area's history came back.
pub data ReturnRate { mailed: Int = 0, returned: Int = 0 } where 0 <= returned <= mailed

// Some summonses never come back, so each return stands for `rate.mailed / rate.returned` of them.
// That's rounded up for the line as a whole, and the rest are awaited.
fn awaited(line: OrderLine, rate: ReturnRate) -> Count {
  claim if line.is_closed or rate.returned == 0 {
    result == 0
  } else {
    result == max(line.summonses - (line.returned * rate.mailed).ceil_div(rate.returned), 0)
  }

  // A summons that has come back is never awaited too.
  claim result + line.returned <= line.summonses

  // A new order is counted on in full, or its need would be ordered again.
  claim if not line.is_closed and line.returned == 0 and rate.returned > 0 {
    result == line.summonses
  }

  if line.is_closed or rate.returned == 0 { return 0 }
  stood_for = (i128(line.returned) * rate.mailed + rate.returned - 1) / rate.returned
  Int(max(line.summonses - stood_for, 0))
}

pub data Tally { summonses: Count = 0, qualified: Count = 0, awaited: Count = 0 }

// The database keeps an area's summonses for a week within `max_people`.
pub fn tally(orders: [OrderLine], rate: ReturnRate) -> Tally {
  claim result.summonses == orders.sum(line => line.summonses)
  claim result.qualified == orders.sum(line => line.qualified)
  claim result.awaited == orders.sum(line => awaited(line, rate))

  // No summons is counted on for more than one juror.
  claim result.qualified + result.awaited <= result.summonses

  var total = Tally {}
  for line in orders {
    total.summonses += line.summonses
    total.qualified += line.qualified
    total.awaited += awaited(line, rate)
  }

  total
}
