// The time at which the library closes each day, on the computer's local clock.
import system
import time { TimeOfDay }
import zone { Cron, Zone }

// A time of day that's written as HH:MM.
pub data ClockTime { hour: time.Hour, minute: time.MinuteOrSecond }

pub ClockTime is Shown {
  fn text(self) -> Text { "{@hour.zero_pad(2)}:{@minute.zero_pad(2)}" }
}

pub ClockTime is FromText {
  misfit = "must be a time from 00:00 to 23:59"

  fn read(text: Str) -> ClockTime? {
    if text.size != "HH:MM".size { return none }
    parsed = try TimeOfDay.parse(text)
    ClockTime { hour: parsed.hour, minute: parsed.minute }
  }
}

// By cron's rules, it comes once even on a day when the clocks skip it or repeat it.
pub type ClosingTime { daily: Cron, local_zone: Zone }

fn ClosingTime.new(at: ClockTime, take local_zone: Zone) -> ClosingTime {
  daily = zone.parse_cron("{at.minute} {at.hour} * * *") catch _ {
    panic("any hour and minute make a schedule")
  }

  ClosingTime { daily, local_zone }
}

// Fails if the computer's time zone can't be found.
pub fn local(at: ClockTime) -> ClosingTime { ClosingTime(at, zone.local(system.time_zone())) }

// Returns true from `grace` before any day's closing time until an hour after it.
pub fn ClosingTime.is_near(self, now: Moment, grace: Duration) -> Bool {
  @daily.next(@local_zone, now - 1h) is some(closes) and closes - grace <= now
}
