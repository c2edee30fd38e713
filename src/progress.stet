// How far a week's orders to one area have come: who has qualified, and what's still awaited.
import sql { Row }
import ./shares { max_people }

pub type Count = Int where 0 <= it <= max_people

// One order's summonses to the area. `returned` counts all four kinds of return.
pub data Sent { is_closed: Bool, summonses: Count, returned: Count, qualified: Count }
  where qualified <= returned <= summonses

pub Sent is Row

// How many of the summonses in the area's history came back.
pub data History { mailed: Int = 0, returned: Int = 0 } where 0 <= returned <= mailed

// Some summonses never come back, so the returns stand for `returned * mailed / history.returned`
// of them, rounded up. The rest are awaited.
fn awaited(sent: Sent, history: History) -> Count {
  claim if sent.is_closed or history.returned == 0 {
    result == 0
  } else {
    result == max(sent.summonses - (sent.returned * history.mailed).ceil_div(history.returned), 0)
  }

  // A summons that has come back is never awaited too.
  claim result + sent.returned <= sent.summonses

  // A new order is counted on in full, or its need would be ordered again.
  claim if not sent.is_closed and sent.returned == 0 and history.returned > 0 {
    result == sent.summonses
  }

  if sent.is_closed or history.returned == 0 { return 0 }
  stood_for = (i128(sent.returned) * history.mailed + history.returned - 1) / history.returned
  Int(max(sent.summonses - stood_for, 0))
}

pub data Tally { summonses: Count = 0, qualified: Count = 0, awaited: Count = 0 }

// The database keeps an area's summonses for a week within `max_people`.
pub fn tally(orders: [Sent], history: History) -> Tally {
  claim result.summonses == orders.sum(sent => sent.summonses)
  claim result.qualified == orders.sum(sent => sent.qualified)
  claim result.awaited == orders.sum(sent => awaited(sent, history))

  // No summons is counted on for more than one juror.
  claim result.qualified + result.awaited <= result.summonses

  var total = Tally {}
  for sent in orders {
    total.summonses += sent.summonses
    total.qualified += sent.qualified
    total.awaited += awaited(sent, history)
  }

  total
}
