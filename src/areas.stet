// Clerks keep the list of areas that a court summons from.
import error
import json { Json }
import sql { Row }
import server/db { Page, Tx }
import server/http
import server/row
import server/verbs { Verbs }
import ./access { Clerk, Member }
import ./api { Name, Paging }
import ./shares { Addresses, Population, max_areas }

pub fn add_routes(edit router: http.Router<Text>) {
  router.change("PUT /courts/:court/areas/:code", set_area)
  router.change("DELETE /courts/:court/areas/:code", remove_area)
  router.query("GET /courts/:court/areas", list_areas)
}

// Such as a ZIP code. It has to be safe in a path, and in a spreadsheet's cell.
pub type Code = Text where is_code(it)

fn is_code(text: Str) -> Bool {
  1 <= text.size <= 40
    and not text.starts_with("-")
    and text.bytes.all(byte => byte.is_letter() or byte.is_digit() or byte is '-' | '_')
}

data Details is Json { name: Name, population: Population, eligible_addresses: Addresses }

fn set_area(clerk: Clerk, edit tx: Tx, code: Code, new: Details) {
  areas = access.areas_to_change(edit tx, clerk)
  others = row.required(tx.one<Int>("select count(*) from {areas} where code <> {code}"))
  if others >= max_areas {
    fail error.conflict("the court has as many areas as it may", code: "too_many_areas")
  }

  tx.execute("""
    insert into {areas} (code, name, population, eligible_addresses)
    values ({code}, {new.name}, {new.population}, {new.eligible_addresses})
    on conflict (court_id, code) do update
    set name = excluded.name, population = excluded.population,
      eligible_addresses = excluded.eligible_addresses
    """)
}

fn remove_area(clerk: Clerk, edit tx: Tx, code: Code) {
  lines = access.order_lines(clerk.court)
  if tx.one<Int>("select 1 from {lines} where area = {code} limit 1") is not none {
    fail error.conflict("the area is in an order", code: "has_orders")
  }

  history = access.mailings(clerk.court)
  if tx.one<Int>("select 1 from {history} where area = {code} limit 1") is not none {
    fail error.conflict("the area has recorded mailings", code: "has_mailings")
  }

  areas = access.areas_to_change(edit tx, clerk)
  tx.must_change("delete from {areas} where code = {code}")
}

pub data Area { code: Text, name: Text, population: Population, eligible_addresses: Addresses }
pub Area is Json
pub Area is Row

fn list_areas(member: Member, edit tx: Tx, paging: Paging) -> Page<Area> {
  tx.page<Area>(access.areas(member.court), "code", paging.page())
}
