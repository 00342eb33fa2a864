import tzdata
import ./evening { evening_of }
import ./sitting_list { bride_number, list_asking, list_with_lost_minutes }

fn written(evening: Evening) -> List<Text> {
  spans(list_asking([:large, :small]), evening).map(span => "{span.starts} to {span.ends}")
}

test "the bride sits first, and the guests follow her past midnight" {
  expect written(evening_of("2027-03-06", "22:45", "00:45", "Africa/Casablanca"))
    == ["22:45:00 to 23:45:00", "23:45:00 to 00:15:00", "00:15:00 to 00:25:00"]
}

test "the bride keeps her whole hour when the clocks go forward in the middle of it" {
  expect written(evening_of("2027-03-28", "01:30", "04:30", "Europe/Paris"))
    == ["01:30:00 to 03:30:00", "03:30:00 to 04:00:00", "04:00:00 to 04:10:00"]
}

test "any evening that's accepted is shown at the times that were entered, in every time zone" {
  date = each("0000-01-01", "2027-07-03", "2032-01-15", "2400-07-03", "9999-12-30", "9999-12-31")
  now = time.parse("2027-03-01T09:00:00Z") else panic("not a moment")
  for zone_name in tzdata.names() {
    evening = evening_of(date, "19:00", "21:00", zone_name)
    evening.check(now) catch _ {
      expect date is not "2027-07-03" | "2032-01-15"
      continue
    }

    expect written(evening)
      == ["19:00:00 to 20:00:00", "20:00:00 to 20:30:00", "20:30:00 to 20:40:00"]
  }
}

test "a tick counts by the minutes that really passed, and by the minute that the clocks showed" {
  for (evening, tick, expected) in [
    (
      evening_of("2027-03-28", "01:30", "04:30", "Europe/Paris"),
      "2027-03-28T01:40:00Z",
      "03:40:00",
    ),
    (evening_of("2027-03-06", "23:00", "01:00"), "2027-03-07T00:20:00Z", "00:20:00"),
    (evening_of("2027-03-06", "19:00:30", "21:00:30"), "2027-03-06T20:20:00Z", "20:20:30"),
    (evening_of("2027-03-06", "19:00", "21:00"), "2027-03-05T20:20:00Z", "as listed"),
  ] {
    var list = list_asking([:large])
    list.set_done(bride_number, true, minute: time.parse(tick))
    later = forecast(list, evening, :begun).later[1]
    expect (later.map(it => "{it}") else "as listed") == expected
  }
}

test "a tick from an earlier release delays nobody" {
  var list = list_asking([:large, :small])
  list.set_done(bride_number, true)
  expect forecast(list, evening_of("2027-03-06", "19:00", "21:00"), :begun).later
    == [none, none, none]
}

fn starts(list: SittingList) -> List<Int> { slots(list).map(slot => slot.start) }

test "lost minutes keep their place through ticks, moves and removals" {
  var list = list_with_lost_minutes()
  expect starts(list) == [0, 60, 80, 95]
  list.set_done(1, false)
  list.move(2, 1)
  expect starts(list) == [0, 60, 85, 95]
  list.remove(2)
  expect starts(list) == [0, 60, 80]

  // With nobody left ahead of them, a latecomer isn't listed in the time that was lost.
  for number in [1, 3] { list.remove(number) }
  list.reserve(:by_name("Zhor"), :small)
  expect starts(list) == [0, 70]
}
