// A week's mailing plan, as it's served. Its summonses are a top-up: what's still to mail, given
// the week's orders.
import json { Json }
import maps
import ./allocation { Headcount }
import ./expectation { Outlook, Yield, covers }
import ./progress { Tally }
import ./shares { Addresses, Count, Pool, Population, max_areas }

// Its yield is none if it has never been mailed.
pub data Area {
  name: Text,
  population: Population,
  addresses: Addresses,
  yield: Yield?,
  orders: Tally,
}

pub data Line {
  name: Text,
  population: Population,
  eligible_addresses: Addresses,
  yield: Yield?,
  ordered: Count = 0,
  summonses: Int,
}

spec fn Line.room(self) -> Int { max(@eligible_addresses - @ordered, 0) }

pub type Status = covered | short

// Why an area can't bring any more jurors.
pub type Limit = no_history | nobody_qualified | out_of_addresses
pub Limit is Json

spec fn Line.is_limited_by(self, limit: Limit) -> Bool {
  match limit {
    :no_history => @yield is none
    :nobody_qualified => @yield is some(known) and known.qualified == 0
    :out_of_addresses => @yield is some(known) and known.qualified > 0 and @summonses == @room()
  }
}

// Both maps are by the area's code. The defaults are for plans that were saved before there were
// orders.
pub type Plan {
  pub readonly headcount: Headcount,
  pub readonly status: Status,
  pub readonly total: Int,
  pub readonly expected_from_orders: Text = "0/1",
  pub readonly expected_qualified: Text,
  pub readonly expected_qualified_rounded_down: Int,
  pub readonly limiting_areas: Map<Text, Limit>,
  pub readonly areas: Map<Text, Line>,
}
  claim @total == maps.sum(@areas, line => line.summonses)
  claim every _, line in @areas { 0 <= line.summonses <= line.room() }
  claim (@status is :covered) == (@expected_qualified_rounded_down >= @headcount)

  // A week is short only once every area has given all that it can, so each of them limits it.
  claim every code, _ in @areas { @limiting_areas.has(code) == (@status is :short) }

  // Only the plan's own areas are named, each for a reason that its line bears out.
  claim every code, limit in @limiting_areas {
    @areas.get(code) is some(line) and line.is_limited_by(limit)
  }

pub Plan is Json

// An area with no history is only counted on for those who have qualified.
fn outlooks_of(areas: Map<Text, Area>) -> List<Outlook> {
  claim result.size == areas.size
  claim every i, area in areas.values() {
    result[i].qualified == area.orders.qualified
      and result[i].awaited == area.orders.awaited
      and if area.yield is some(known) {
        result[i].yield == known
      } else {
        result[i].yield.qualified == 0
      }
  }

  areas.values().map(area => Outlook {
    yield: area.yield else Yield { qualified: 0, mailed: 1 },
    qualified: area.orders.qualified,
    awaited: area.orders.awaited,
  })
}

fn pools_of(areas: Map<Text, Area>) -> List<Pool> {
  claim result.size == areas.size
  claim every i, area in areas.values() {
    result[i].population == area.population
      and result[i].addresses == area.addresses
      and result[i].ordered == area.orders.summonses
  }

  areas.values().map(area => {
    Pool { population: area.population, addresses: area.addresses, ordered: area.orders.summonses }
  })
}

pub spec fn Plan.counts(self) -> [Int] { @areas.values().map(line => line.summonses) }

spec fn Line.shows(self, area: Area) -> Bool {
  @name == area.name
    and @population == area.population
    and @eligible_addresses == area.addresses
    and @yield == area.yield
    and @ordered == area.orders.summonses
}

// The areas are by code. Where they tie for a summons, the earlier gets it.
pub fn make(areas: Map<Text, Area>, headcount: Headcount) -> Plan {
  require areas.size <= max_areas
  claim result.headcount == headcount and result.areas.keys() == areas.keys()
  claim every i in 0..areas.size { result.areas.value_at(i).shows(areas.value_at(i)) }

  claim result.counts() == allocation.allocate(pools_of(areas), outlooks_of(areas), headcount)
  claim (result.status is :covered) == covers(outlooks_of(areas), result.counts(), headcount)

  // No mailing by population that would do has a smaller total.
  claim every other: [Int] {
    if shares.is_in_order(pools_of(areas), other)
        and allocation.suffices(pools_of(areas), outlooks_of(areas), other, headcount) {
      result.total <= other.sum()
    }
  }

  // This is what the orders are expected to bring if no more is mailed.
  claim expectation.spells(
    result.expected_from_orders,
    expectation.numerator(outlooks_of(areas), List.filled(areas.size, 0), areas.size),
    expectation.denominator(outlooks_of(areas), areas.size),
  )

  // Both figures are what the orders and the counts together are expected to bring.
  claim expectation.spells(
    result.expected_qualified,
    expectation.numerator(outlooks_of(areas), result.counts(), areas.size),
    expectation.denominator(outlooks_of(areas), areas.size),
  )
  claim covers(outlooks_of(areas), result.counts(), result.expected_qualified_rounded_down)
    and not covers(outlooks_of(areas), result.counts(), result.expected_qualified_rounded_down + 1)

  outlooks = outlooks_of(areas)
  counts = allocation.allocate(pools_of(areas), outlooks, headcount)
  expected = expectation.expected_jurors(outlooks, counts)
  is_covered = expected.is_at_least(headcount)
  lines = lines_for(areas, counts)

  // The lines have just those counts, so what's known of the counts is known of the plan.
  prove lines.values().map(line => line.summonses) == counts
  Plan {
    headcount,
    status: if is_covered { :covered } else { :short },
    total: Int(maps.sum(lines, line => line.summonses)),
    expected_from_orders: expectation.expected_jurors(outlooks, List.filled(areas.size, 0)).text(),
    expected_qualified: expected.text(),
    expected_qualified_rounded_down: expected.rounded_down(),
    limiting_areas: if is_covered { Map() } else { limits_of(areas) },
    areas: lines,
  }
}

fn lines_for(areas: Map<Text, Area>, counts: [Int]) -> Map<Text, Line> {
  require counts.size == areas.size
  claim result.size == areas.size
  claim every i in 0..areas.size {
    result.key_at(i) == areas.key_at(i)
      and result.value_at(i) == line_for(areas.value_at(i), counts[i])
  }

  var lines = Map<Text, Line>()
  for i in 0..areas.size {
    invariant lines.size == i
    invariant every j in 0..i {
      lines.key_at(j) == areas.key_at(j)
        and lines.value_at(j) == line_for(areas.value_at(j), counts[j])
    }

    // No earlier area has this code, so its line goes at the end.
    prove every j in 0..i { areas.position(areas.key_at(j)) == j }
      and areas.position(areas.key_at(i)) == i
    lines[areas.key_at(i)] = line_for(areas.value_at(i), counts[i])
  }

  lines
}

fn line_for(area: Area, summonses: Int) -> Line {
  Line {
    name: area.name,
    population: area.population,
    eligible_addresses: area.addresses,
    yield: area.yield,
    ordered: area.orders.summonses,
    summonses,
  }
}

// Only for a short week, in which every area that yields anyone has run out of addresses.
fn limits_of(areas: Map<Text, Area>) -> Map<Text, Limit> {
  claim every code: Text {
    result.get(code) == areas.get(code).map(area => limit_of(area))
  }

  var limits = Map<Text, Limit>()
  for code, area in areas { limits[code] = limit_of(area) }
  limits
}

fn limit_of(area: Area) -> Limit {
  known = area.yield else return :no_history
  if known.qualified == 0 { :nobody_qualified } else { :out_of_addresses }
}
