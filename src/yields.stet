// Works out each area's yields from its court's whole history, and keeps them until that changes.
// The history is its recorded mailings and its closed orders.
import json { Json }
import sql { Row }
import server/cached
import server/db { Tx }
import server/http
import server/verbs { Verbs }
import ./access { Court, Member }

pub fn add_routes(edit router: http.Router<Text>) {
  router.query("GET /courts/:court/yields", show)
}

// An area's totals. Each kind of return, over `mailed`, is one of its yields.
pub data Totals is Json, Row {
  area: Text,
  mailed: Int,
  undeliverable: Int,
  disqualified: Int,
  excused: Int,
  qualified: Int,
  not_returned: Int,
}

// The version is part of the entry's key, so an entry is never found again once new returns have
// been recorded, by any copy of the server. The court's other writes, such as a headcount, would
// end it too if `ends_at_changes` were left on.
//
// So are the triggers, since a version only stands for the rows while they're watching. Restoring a
// dump makes them anew once their tables are full, which ends any entry from before or during it.
data CacheKey is Json { version: Int, triggers: List<Int> }

CacheKey is cached.Question<Court> {
  name = "yields"
  ttl = forever
  ends_at_changes = false
  fn answer(self, court: Court, edit tx: Tx) -> List<Totals> {
    tx.all<Totals>("""
      select area, sum(mailed)::bigint as mailed, sum(undeliverable)::bigint as undeliverable,
        sum(disqualified)::bigint as disqualified, sum(excused)::bigint as excused,
        sum(qualified)::bigint as qualified,
        sum(mailed - undeliverable - disqualified - excused - qualified)::bigint as not_returned
      from (
        select area, mailed, undeliverable, disqualified, excused, qualified
        from {access.mailings(court)}
        union all
        select area, summonses, undeliverable, disqualified, excused, qualified
        from {access.order_lines(court)} join {access.orders(court)} using (week, number)
        where closed
      ) history
      group by area order by area
      """)
  }
}

// Leaves out any area that has never been mailed.
pub fn of_court(edit tx: Tx, court: Court) -> List<Totals> {
  // The cache is asked, and only for the version of this court's history that the transaction sees.
  claim if succeeds { cached.get<CacheKey, Court> returned _ }
  claim before cached.get<CacheKey, Court>(_, owner, question) {
    identical(owner, court) and any access.versions(_, whose) returned versions {
      identical(whose, court) and question.version == versions.history_version
    }
  }

  version = access.versions(edit tx, court).history_version
  cached.get(edit tx, court, CacheKey { version, triggers: access.history_triggers(edit tx) })
}

data Yields is Json { areas: List<Totals> }

fn show(member: Member, edit tx: Tx) -> Yields { Yields { areas: of_court(edit tx, member.court) } }
