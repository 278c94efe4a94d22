import tzdata

fn zone_named(name: Str) -> Zone { tzdata.load(name) else panic("no such zone") }
fn moment(text: Str) -> Moment { time.parse(text) else panic("it isn't a time") }

fn closing_at(text: Str, zone_name: Str) -> ClosingTime {
  ClosingTime(ClockTime.read(text) else panic("it isn't a time"), zone_named(zone_name))
}

// Checks both ends of the time around one day's closing.
fn expect_closes(closing: ClosingTime, text: Str) {
  closes = moment(text)
  expect not closing.is_near(closes - 5m - 1us, 5m) and closing.is_near(closes - 5m, 5m)
  expect closing.is_near(closes + 1h - 1us, 5m) and not closing.is_near(closes + 1h, 5m)
}

test "a closing time is from 00:00 to 23:59" {
  for hour in 0..100 {
    for minute in 0..100 {
      text = "{hour.zero_pad(2)}:{minute.zero_pad(2)}"
      expected = if hour < 24 and minute < 60 { some(text) } else { none }
      expect ClockTime.read(text).map(at => "{at}") == expected
    }
  }

  wrong = ["", "8pm", "8:00", " 8:00", "+8:00", "20:-1", "20.00", "2000", "20:00:00", "20:é"]
  expect wrong.all(text => ClockTime.read(text) is none)
}

test "it follows the local clock, in winter and summer and across midnight" {
  expect_closes(closing_at("20:00", "America/New_York"), "2027-01-09T01:00:00Z")
  expect_closes(closing_at("20:00", "America/New_York"), "2027-07-09T00:00:00Z")
  expect_closes(closing_at("20:00", "America/New_York"), "2427-07-09T00:00:00Z")
  expect_closes(closing_at("00:02", "Asia/Kathmandu"), "2028-01-01T00:02:00+05:45")
  expect_closes(closing_at("23:30", "UTC"), "1969-12-31T23:30:00Z")
}

test "it comes once on a day when the clocks change, with its whole grace and hour" {
  expect_closes(closing_at("02:30", "America/New_York"), "2027-03-14T03:00:00-04:00")
  expect_closes(closing_at("03:02", "America/New_York"), "2027-03-14T03:02:00-04:00")
  expect_closes(closing_at("01:30", "America/New_York"), "2027-03-14T01:30:00-05:00")

  repeated = closing_at("01:30", "America/New_York")
  expect_closes(repeated, "2027-11-07T01:30:00-04:00")
  for minute in 0..180 {
    expect not repeated.is_near(moment("2027-11-07T01:30:00-05:00") + 1m * minute, 5m)
  }
}

test "in a zone with one offset, it's near just when the clock's hands say so" (
  at: ClockTime,
  seconds: u32,
  grace_seconds: u16,
) {
  closing = ClosingTime(at, zone_named("Etc/GMT-9"))

  // The grace period may be longer than a day.
  grace = 2 * Int(grace_seconds) + 1
  for half_hour in 0..48 {
    now = Int(seconds) + 1800 * half_hour
    since_closing = (now + 9 * 3600 - at.hour * 3600 - at.minute * 60).floor_mod(86_400)
    expect closing.is_near(Moment.from_seconds(now), 1s * grace)
      == (since_closing < 3600 or 86_400 - since_closing <= grace)
  }
}
