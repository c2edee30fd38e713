// Each night, works out and saves the plan of every upcoming week. Each week is a job of its own,
// so one that fails is tried again, and holds up no other.
import json { Json }
import settings
import time
import zone { Zone }
import server/db { Tx }
import server/http
import server/jobs
import server/jobs_sql
import ./access { Court }
import ./calendar { Week }
import ./saved_plans { Stamped }

pub fn add_work(edit router: http.Router<Text>, hour: time.Hour) {
  router.background(() => {
    jobs_sql.daily("refresh plans", settings.Given<Zone>.get(), queue_upcoming_weeks, hour)
  })

  // One court's saves would conflict with each other. A job isn't kept past the next night's pass.
  options = jobs.Options { max_concurrent_per_owner: 1, max_concurrent: 2, give_up: :after(20h) }
  router.background(() => Refreshes {}.run(:exact, work_out, save, options))
}

data Refresh { week: Week }
Refresh is Json { is_saved = true }

data Refreshes {}

Refreshes is jobs_sql.Queue<Court> {
  name = "refreshes"
  Value = Refresh
}

fn queue_upcoming_weeks(edit tx: Tx) {
  for (court, week) in access.every_courts_weeks_after(edit tx, calendar.today()) {
    Refreshes {}.add(edit tx, court, Refresh { week })
  }
}

// This only reads, so that it can use the cached yields.
fn work_out(court: Court, job: jobs.Job<Refresh>) -> Stamped? {
  db.snapshot(tx => saved_plans.afresh(edit tx, court, job.value.week))
}

fn save(court: Court, edit tx: Tx, refresh: Refresh, found: Stamped?) {
  stamped = found else return
  saved_plans.save(edit tx, court, stamped)
  if stamped.is_short() {
    tx.log_after_commit("court {court.id} is short of jurors for the week of {refresh.week}")
  }
}
