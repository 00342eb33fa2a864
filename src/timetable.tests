import ./evening { evening_of }
import ./sitting_list { list_asking }

fn written(evening: Evening) -> List<Text> {
  spans(list_asking([:large, :small]), evening).map(span => "{span.starts} to {span.ends}")
}

test "the bride sits first, and the guests follow her past midnight" {
  expect written(evening_of("2027-03-06", "22:45", "00:45", "Africa/Casablanca"))
    == ["22:45:00 to 23:45:00", "23:45:00 to 00:15:00", "00:15:00 to 00:25:00"]
}

test "the bride keeps her whole hour when the clocks go forward in the middle of it" {
  expect written(evening_of("2027-03-28", "01:30", "04:30", "Europe/Paris"))
    == ["01:30:00 to 03:30:00", "03:30:00 to 04:00:00", "04:00:00 to 04:10:00"]
}
