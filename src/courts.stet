// Staff add courts, and say who works for each.
import error
import json { Json }
import sql { Row }
import server/db { Page, Tx }
import server/http { Created, MaybeStaff, Staff }
import server/verbs { Verbs }
import ./access { Duty, Member }
import ./api { Added, Name, Paging }

pub fn add_routes(edit router: http.Router<Text>) {
  router.change("POST /courts", add_court)
  router.read("GET /courts", list_courts)
  router.change("PUT /courts/:court/members/:account", set_member)
  router.change("DELETE /courts/:court/members/:account", remove_member)
  router.query("GET /courts/:court/members", list_members)
}

data NewCourt is Json { name: Name }

fn add_court(staff: Staff<Text>, edit tx: Tx, new: NewCourt) -> Created<Added> {
  added = tx.execute_one<Added>("""
    insert into {access.courts_for_staff(staff)} (name) values ({new.name})
    on conflict (name) do nothing returning id
    """)
  Created(added else fail error.conflict("another court has that name", code: "name_taken"))
}

data CourtName is Json, Row { id: Int, name: Text }

fn list_courts(user: MaybeStaff<Text>, paging: Paging) -> Page<CourtName> {
  db.page<CourtName>(access.visible_courts(user), "id", paging.page())
}

data NewMember is Json { duty: Duty }

fn set_member(staff: Staff<Text>, edit tx: Tx, court: Int, account: Int, new: NewMember) {
  _ = error.found(tx.find<Added>(access.courts_for_staff(staff), court))
  _ = error.found(tx.find<Added>(access.accounts_for_staff(staff), account))
  tx.execute("""
    insert into {access.memberships_for_staff(staff)} (court_id, account_id, duty)
    values ({court}, {account}, {new.duty})
    on conflict (court_id, account_id) do update set duty = excluded.duty
    """)
}

fn remove_member(staff: Staff<Text>, edit tx: Tx, court: Int, account: Int) {
  tx.must_change("""
    delete from {access.memberships_for_staff(staff)}
    where court_id = {court} and account_id = {account}
    """)
}

data Membership is Json, Row { account_id: Int, duty: Duty }

fn list_members(member: Member, edit tx: Tx, paging: Paging) -> Page<Membership> {
  tx.page<Membership>(access.memberships(member), "account_id", paging.page())
}
