// Weeks, by the courts' own clocks.
import settings
import time { Date }
import tzdata
import zone { Zone }

// A week is named by its Monday.
pub type Week = Date where it.weekday() == 1, "must be a Monday"

pub fn zone_from_settings() -> Zone {
  settings.parsed("TIME_ZONE", tzdata.load, "a zone's name, such as America/Chicago")
    else Zone.new_utc()
}

pub fn today() -> Date { settings.Given<Zone>.get().to_local(Clock.now()).date }

// A week is upcoming until its Monday begins.
pub fn is_upcoming(week: Week) -> Bool { week > today() }
