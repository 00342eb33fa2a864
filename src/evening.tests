pub fn evening_of(date: Str, starts: Str, ends: Str, zone_name: Str = "UTC") -> Evening {
  Evening {
    date: time.Date.parse(date) else panic("not a date"),
    starts: time.TimeOfDay.parse(starts) else panic("not a time"),
    ends: time.TimeOfDay.parse(ends) else panic("not a time"),
    zone_name,
  }
}

fn moment(text: Str) -> Moment { time.parse(text) else panic("not a moment") }

test "an evening may run past midnight" {
  expect evening_of("2027-03-06", "19:00", "21:30").minutes() == 150
  expect evening_of("2027-03-06", "22:00", "01:15").minutes() == 195
}

test "an evening begins by the clocks at the party" {
  expect evening_of("2027-07-03", "19:00", "22:00", "Europe/Paris").start()
    == moment("2027-07-03T17:00:00Z")
}

test "the hour that the clocks skip or repeat is counted as it really passes" {
  expect evening_of("2027-03-27", "23:00", "04:00", "Europe/Paris").minutes() == 4 * 60
  expect evening_of("2027-10-30", "23:00", "04:00", "Europe/Paris").minutes() == 6 * 60
}

test "an evening is refused if it's over, too long or nowhere" {
  now = moment("2027-03-06T20:00:00Z")
  evening_of("2027-03-06", "19:00", "20:01").check(now)
  evening_of("2027-03-06", "19:00", "07:00").check(now)
  expect evening_of("2027-03-06", "19:00", "20:00").check(now) fails e and e.field == "evening.date"
  expect evening_of("2027-03-06", "19:00", each("07:01", "19:00")).check(now) fails e
    and e.field == "evening.ends"
  expect evening_of("2027-03-06", "19:00", "22:00", "Atlantis").check(now) fails e
    and e.field == "evening.zone_name"
}

test "a date can be set up to five years from today, by the clocks at the party" {
  now = moment("2028-02-29T23:30:00Z")
  for (zone_name, latest, too_late) in [
    ("UTC", "2033-02-28", "2033-03-01"),
    ("Europe/Paris", "2033-03-01", "2033-03-02"),
  ] {
    evening_of(latest, "23:00", "01:00", zone_name).check(now)
    expect evening_of(each(too_late, "9999-12-31"), "23:00", "01:00", zone_name).check(now) fails e
      and e.field == "evening.date"
  }
}

test "a night that's already saved further ahead can change its hours, but not to another such date" {
  (now, saved) = (moment("2027-03-06T20:00:00Z"), time.Date.parse("2040-06-02"))
  evening_of("2040-06-02", "18:00", "22:00").check(now, saved_date: saved)
  expect evening_of("2040-06-01", "18:00", "22:00").check(now, saved_date: saved) fails e
    and e.field == "evening.date"
}

pub fn clock(text: Str) -> time.TimeOfDay { time.TimeOfDay.parse(text) else panic("not a time") }

test "a time with no date is the nearest one, past midnight or in an hour that's repeated" {
  late = evening_of("2027-03-06", "23:00", "01:30")
  expect ["00:20", "23:45:59", "22:50"].map(it => late.minutes_until_nearest(clock(it), 80))
    == [80, 45, -10]
  expect evening_of("2027-03-06", "00:10", "02:00").minutes_until_nearest(clock("23:50"), 60) == -20

  autumn = evening_of("2027-10-30", "23:00", "04:00", "Europe/Paris")
  expect [180, 250].map(near => autumn.minutes_until_nearest(clock("02:10"), near)) == [190, 250]
}

test "the earliest end is one that the host could set" {
  (evening, now) = (evening_of("2027-03-06", "19:00", "21:30"), moment("2027-03-06T21:40:10Z"))
  expect [155, 170, 720, 721].map(minutes => evening.earliest_end(minutes, now))
    == [clock("21:41"), clock("21:50"), clock("07:00"), none]
  expect evening.earliest_end(155, now + 10h) is none

  autumn = evening_of("2027-10-30", "23:00", "01:00", "Europe/Paris")
  expect [239, 240].map(minutes => autumn.earliest_end(minutes, now))
    == [clock("02:59"), clock("03:00")]
}
