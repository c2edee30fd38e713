// Who is calling, and which rows they may reach. A statement takes each table from one of these
// functions, and the library adds the owner's condition, so a handler can't forget it. Those named
// `…_to_change` first take the court's locks, which waiting.stet explains.
//
// Since no other module may name a table, this one also reads a court's versions, and the ids of
// the triggers that raise them. Those tell whether kept yields and saved plans are out of date.

import error
import json { Json }
import keys
import sql { Row }
import time { Date }
import server/auth
import server/db { Tx }
import server/http { MaybeStaff, SignedIn, Staff }
import server/owned
import server/row
import server/tables
import server/verbs
import ./calendar { Week }
import ./waiting

// ## Callers

// In order of rank, since the library knows a role by its number.
pub type Role = member | staff
pub Role is Json
pub Role is Row

// The first migration adds this account, which is staff.
pub const admin_id = 1

data TokenOwner is Row { id: Int, role: Role }

// The admin's only token is a setting. Every other account's is stored, as its hash.
pub fn sign_in(request: http.SignInRequest, admin_token: keys.Key) -> auth.SignIn<Text> {
  proof = auth.verify_key("ADMIN_TOKEN", request.bearer(), admin_token) catch e {
    return auth.key_unavailable(e)
  }

  if proof is not none {
    return auth.by_proof_lookup(proof, _ => :found("{admin_id}", Int(Role.staff)))
  }

  auth.by_hash(request.bearer(), hash => {
    owner = Accounts.whole().find_by_token<TokenOwner>("token_hash", hash) else return :unknown
    if owner.id == admin_id { return :unknown }  // An older build or a backup may have left it one.
    :found("{owner.id}", Int(owner.role))
  })
}

pub type CourtKind {}
pub CourtKind is auth.TenantKind { name = "court" }

// Gives access to one court's rows.
pub type Court = owned.TenantOf<CourtKind>

// What a member does for a court. All of them may read its data.
pub table Duty  | keeps_records: Bool | sets_headcounts: Bool {
  clerk         | true                | false
  scheduler     | false               | true
  administrator | true                | true
}

pub Duty is Json
pub Duty is Row

data InCourt { court: Int }
data Membership is Row { duty: Duty }

// Someone who works for the court in the path. Anyone else gets 404, even if they're staff.
pub check Member { pub readonly court: Court }

pub Member is verbs.Caller<Text> {
  checks = ["member"]
  fn admit(take by: SignedIn<Text>, given: InCourt, edit tx: Tx) -> Member {
    (court, _) = Memberships.admit_in(edit tx, by.owner(), "{given.court}")
    Member { court }
  }
}

// A member who may change the court's areas, returns and orders.
pub check Clerk { pub readonly court: Court }

pub Clerk is verbs.Caller<Text> {
  checks = ["member", "keeps_records"]
  fn admit(take by: SignedIn<Text>, given: InCourt, edit tx: Tx) -> Clerk {
    (court, found) = Memberships.admit_in(edit tx, by.owner(), "{given.court}")
    if not found.duty.keeps_records { fail error.forbidden() }
    Clerk { court }
  }
}

// A member who may change the court's headcounts.
pub check Scheduler { pub readonly court: Court }

pub Scheduler is verbs.Caller<Text> {
  checks = ["member", "sets_headcounts"]
  fn admit(take by: SignedIn<Text>, given: InCourt, edit tx: Tx) -> Scheduler {
    (court, found) = Memberships.admit_in(edit tx, by.owner(), "{given.court}")
    if not found.duty.sets_headcounts { fail error.forbidden() }
    Scheduler { court }
  }
}

// ## Tables
// Each has a line that says whose its rows are.

pub type Accounts {}

Accounts is tables.OfMember {
  name = "account"
  member_column = "id"
}

pub fn accounts_for_staff(staff: Staff<Text>) -> sql.Writable<Accounts, sql.Everyone> {
  Accounts.whole().for_staff(staff)
}

pub type Courts {}

Courts is tables.OfTenant {
  Tenant = CourtKind
  name = "court"
  tenant_column = "id"
}

pub fn courts_for_staff(staff: Staff<Text>) -> sql.Writable<Courts, sql.Everyone> {
  Courts.whole().for_staff(staff)
}

// Staff see every court, and others those that they work for.
pub fn visible_courts(user: MaybeStaff<Text>) -> sql.Rows<Courts> {
  if user.staff is some(staff) { return courts_for_staff(staff).read_only() }
  Courts.readable_in(Memberships.tenants_of(user.caller.owner()))
}

pub type Memberships {}

Memberships is tables.OfTenant {
  Tenant = CourtKind
  name = "membership"
  tenant_column = "court_id"
}

Memberships is tables.Admits {
  Row = Membership
  member_column = "account_id"
}

pub fn memberships_for_staff(staff: Staff<Text>) -> sql.Writable<Memberships, sql.Everyone> {
  Memberships.whole().for_staff(staff)
}

pub fn memberships(member: Member) -> sql.Rows<Memberships> { Memberships.readable(member.court) }

// This needs no caller, so package.stet lets only waiting.stet use it, to choose where a request
// waits. The request is still admitted in its own transaction.
pub fn works_for(account: Str, court: Int) -> Bool {
  duties = Memberships.whole().any_owner_read<Membership>(
    "court_id = {court} and account_id = {account}::text::bigint"
  )
  db.one<Int>("select 1 from {duties}") is not none
}

pub type Areas {}

Areas is tables.OfTenant {
  Tenant = CourtKind
  name = "area"
  tenant_column = "court_id"
}

pub fn areas(court: Court) -> sql.Rows<Areas> { Areas.readable(court) }

pub fn areas_to_change(edit tx: Tx, clerk: Clerk) -> sql.Writable<Areas> {
  waiting.for_courts_row(edit tx, clerk.court, Courts.writable(clerk.court))
  Areas.writable(clerk.court)
}

pub type Mailings {}

Mailings is tables.OfTenant {
  Tenant = CourtKind
  name = "mailing"
  outlives = ["week"]  // A mailing stays whether or not a headcount was entered for its week.
  tenant_column = "court_id"
}

pub fn mailings(court: Court) -> sql.Rows<Mailings> { Mailings.readable(court) }

pub fn mailings_to_change(edit tx: Tx, clerk: Clerk) -> sql.Writable<Mailings> {
  waiting.for_courts_row(edit tx, clerk.court, Courts.writable(clerk.court))
  Mailings.writable(clerk.court)
}

pub type Orders {}

Orders is tables.OfTenant {
  Tenant = CourtKind
  name = "mail_order"
  tenant_column = "court_id"
}

pub type OrderLines {}

OrderLines is tables.OfTenant {
  Tenant = CourtKind
  name = "order_line"
  tenant_column = "court_id"
}

pub fn orders(court: Court) -> sql.Rows<Orders> { Orders.readable(court) }

pub fn order_lines(court: Court) -> sql.Rows<OrderLines> { OrderLines.readable(court) }

pub fn orders_to_change(
  edit tx: Tx,
  clerk: Clerk,
) -> (sql.Writable<Orders>, sql.Writable<OrderLines>) {
  waiting.for_courts_row(edit tx, clerk.court, Courts.writable(clerk.court))
  (Orders.writable(clerk.court), OrderLines.writable(clerk.court))
}

// The highest number that each week's orders have had, which the database keeps (database.stet).
pub type LastOrders {}

LastOrders is tables.OfTenant {
  Tenant = CourtKind
  name = "last_order"
  outlives = ["week"]  // A number stays used after its order is canceled and its week withdrawn.
  tenant_column = "court_id"
}

pub fn last_orders(court: Court) -> sql.Rows<LastOrders> { LastOrders.readable(court) }

// The headcount that a court wants for a week.
pub type Requests {}

Requests is tables.OfTenant {
  Tenant = CourtKind
  name = "request"
  tenant_column = "court_id"
}

pub fn requests(court: Court) -> sql.Rows<Requests> { Requests.readable(court) }

pub fn requests_to_change(edit tx: Tx, scheduler: Scheduler) -> sql.Writable<Requests> {
  waiting.for_other_copies(edit tx, scheduler.court)
  Requests.writable(scheduler.court)
}

data Requested is Row { court_id: Int, week: Week }

// This needs no caller, so package.stet lets only the nightly pass use it.
pub fn every_courts_weeks_after(edit tx: Tx, day: Date) -> List<(Court, Week)> {
  rows = Requests.whole().any_owner_read<Requested>("week > {day}")
  tx.all<Requested>("select * from {rows} order by week, court_id")
    .map(found => (owned.any_tenant<CourtKind>("{found.court_id}"), found.week))
}

pub type SavedPlans {}

SavedPlans is tables.OfTenant {
  Tenant = CourtKind
  name = "saved_plan"
  tenant_column = "court_id"
}

// Any of these may be out of date, so package.stet lets only saved_plans.stet use them.
pub fn saved_plans(court: Court) -> sql.Writable<SavedPlans> { SavedPlans.writable(court) }

// ## Versions

// The database raises these at each change of a court's history, areas or orders (database.stet).
pub data Versions { history_version: Int, areas_version: Int, orders_version: Int }
pub Versions is Row

pub fn versions(edit tx: Tx, court: Court) -> Versions {
  row.required(tx.one<Versions>("select * from {Courts.readable(court)}"))
}

// Postgres's list of triggers has nobody's data, so a statement may name it.
pub const catalogs = tables.views_and_functions(["pg_catalog.pg_trigger"])

// The ids of the triggers that raise the history's version.
pub fn history_triggers(edit tx: Tx) -> List<Int> {
  tables.any_views_and_functions()
  tx.all<Int>("""
    select oid::bigint from pg_catalog.pg_trigger
    where tgrelid in ('mailing'::regclass, 'mail_order'::regclass, 'order_line'::regclass)
    order by oid
    """)
}
