// The cues are tested on the pages, in breaks.tests and lost_minutes.tests, and against the model.
import ./evening { evening_of }
import ./sitting_list { list_caught_up_by_an_earlier_release }

test "a break that an earlier release saved lasts until its lost minutes end" {
  var list = list_caught_up_by_an_earlier_release()
  list.set_done(2, true)
  evening = evening_of("2027-03-06", "19:00", "21:00")
  expect break_until(list, evening, evening.start() + 79m) == time.TimeOfDay.of(20, 20, 0)
  expect break_until(list, evening, evening.start() + 80m) is none
}
