// Staff add courts.
import error
import json { Json }
import sql { Row }
import server/db { Tx }
import server/http { Created, Staff }
import server/verbs { Verbs }
import ./access
import ./accounts { Name }

pub fn add_routes(edit router: http.Router<Text>) { router.change("POST /courts", add_court) }

data NewCourt is Json { name: Name }
data Added is Json, Row { id: Int }

fn add_court(staff: Staff<Text>, edit tx: Tx, new: NewCourt) -> Created<Added> {
  added = tx.execute_one<Added>("""
    insert into {access.courts_for_staff(staff)} (name) values ({new.name})
    on conflict (name) do nothing returning id
    """)
  Created(added else fail error.conflict("another court has that name", code: "name_taken"))
}
