// Saves a week's plan, and chooses between the saved one and working it out again.
import error
import json
import sql { Row }
import server/db { Tx }
import ./access { Court, Versions }
import ./allocation { Headcount }
import ./calendar { Week }
import ./forecasts { Forecast, work_out }

// Everything that a plan depends on. A saved plan is served only while its basis is unchanged, so
// it does no harm if new returns arrive between working one out and saving it.
data Basis is Row { versions: Versions, headcount: Headcount }

// It's none if the week has no headcount.
fn basis_of(edit tx: Tx, court: Court, week: Week) -> Basis? {
  claim if succeeds and result is some(basis) {
    any access.versions(_, whose) returned versions {
      identical(whose, court) and basis.versions == versions
    }
  }

  claim if succeeds {
    any Tx.one<Headcount> returned found {
      if result is some(basis) { found == some(basis.headcount) } else { found is none }
    }
  }

  headcount =
    try tx.one<Headcount>("select headcount from {access.requests(court)} where week = {week}")
  Basis { versions: access.versions(edit tx, court), headcount }
}

// ## Saving

// A week's plan, stamped with the basis that it was worked out from. It's saved just as it is.
pub type Stamped { week: Week, basis: Basis, forecast: json.AsText<Forecast> }
Stamped is Row

pub fn Stamped.is_short(self) -> Bool { @forecast.value.plan.status is :short }

pub fn afresh(edit tx: Tx, court: Court, week: Week) -> Stamped? {
  // A plan is stamped with the basis that the transaction which worked it out saw, and with its
  // own week.
  claim if succeeds and result is some(stamped) {
    any basis_of(_, whose, when) returned some(basis) {
      identical(whose, court)
        and when == week
        and stamped.basis == basis
        and stamped.week == week
        and stamped.forecast.value.week == week
        and is_worked_out(stamped.forecast.value, court, week, basis)
    }
  }

  basis = try basis_of(edit tx, court, week)
  Stamped { week, basis, forecast: json.AsText(work_out(edit tx, court, week, basis.headcount)) }
}

pub fn save(edit tx: Tx, court: Court, stamped: Stamped) {
  // It keeps that stamp and its week, however the court's basis has moved on since.
  claim before Tx.insert<access.SavedPlans, sql.OneOwner, Stamped>(_, _, row) {
    identical(row, stamped)
  }

  // That's how it's saved, unless the week has no headcount.
  claim if succeeds {
    Tx.insert<access.SavedPlans, sql.OneOwner, Stamped> called or basis_of returned none
  }

  week = stamped.week
  if basis_of(edit tx, court, week) is none { return }  // The headcount has just been withdrawn.

  plans = access.saved_plans(court)
  tx.execute("delete from {plans} where week = {week}")
  tx.insert(plans, stamped)
}

// ## Choosing

// Another program may have written these columns, so they're read as whatever they can hold.
data UncheckedRow is Row { versions: Versions, headcount: Int, forecast: Text }

// A plan that can't be read counts as none, since it can be worked out again.
fn saved_with(edit tx: Tx, court: Court, week: Week, basis: Basis) -> Forecast? {
  // It comes from a row that's stamped with this basis.
  claim if succeeds and result is not none {
    any Tx.one<UncheckedRow> returned some(row) {
      row.versions == basis.versions and row.headcount == basis.headcount
    }
  }

  row = try tx.one<UncheckedRow>("select * from {access.saved_plans(court)} where week = {week}")
  if row.versions != basis.versions or row.headcount != basis.headcount { return none }
  json.try_decode<Forecast>(row.forecast)
}

// Every plan that's served or ordered comes from here.
pub fn current(edit tx: Tx, court: Court, week: Week) -> Forecast {
  // It's worked out now, or else it was stamped with the basis as that is now.
  claim if succeeds {
    any basis_of(_, whose, when) returned some(basis) {
      identical(whose, court)
        and when == week
        and (is_worked_out(result, court, week, basis) or is_saved_with(result, court, week, basis))
    }
  }

  basis = error.found(basis_of(edit tx, court, week))
  saved_with(edit tx, court, week, basis) else work_out(edit tx, court, week, basis.headcount)
}

// ## Terms for the claims above

spec fn is_worked_out(forecast: Forecast, court: Court, week: Week, basis: Basis) -> Bool {
  any work_out(_, whose, when, headcount) returned made {
    identical(whose, court)
      and when == week
      and headcount == basis.headcount
      and identical(made, forecast)
  }
}

spec fn is_saved_with(forecast: Forecast, court: Court, week: Week, basis: Basis) -> Bool {
  any saved_with(_, whose, when, stamp) returned some(saved) {
    identical(whose, court) and when == week and stamp == basis and identical(saved, forecast)
  }
}
