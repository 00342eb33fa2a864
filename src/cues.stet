// Who is called to the chair, and what she's told otherwise. The guest's page and the artist's both
// show the cue that's worked out here, in the words of site/src/cue_words.stet.
import time
import ./evening { Evening }
import ./sitting_list { SittingList }
import ./timetable

// `behind` has the number of sittings that are still to come before hers.
pub type Cue = called | starts_at(time.TimeOfDay) | after_break | behind(Int) | done

// `at` counts the sittings from the bride's, which is 0. A guest who is `expected` later than she's
// listed is held up by a sitting ahead of hers, so she isn't told to start at her listed time.
pub fn cue_for(
  list: SittingList,
  evening: Evening,
  now: Moment,
  at: Size,
  expected: time.TimeOfDay?,
) -> Cue {
  claim if result is :called {
    list.is_first_waiting(at) and break_until(list, evening, now) is none
  }

  claim if list.is_first_waiting(at) { result is :called | :starts_at(_) | :after_break }
  claim if result is :after_break { break_until(list, evening, now) is not none }

  if list.is_ticked(at) { return :done }
  if expected is none
      and restart_of(list, at) is some(minute)
      and now < evening.start() + 1m * minute {
    return :starts_at(evening.clock_at(minute))
  }

  ahead = list.waiting_before(at)
  if ahead > 0 { return :behind(ahead) }
  if break_until(list, evening, now) is none { :called } else { :after_break }
}

// When the evening starts again with this sitting, if it's the one just after the lost minutes. A
// change ahead of them can make them end within the break, and then nobody starts as they end.
fn restart_of(list: SittingList, at: Size) -> Int? {
  if at != list.lost.after + 1 { return none }
  end = (try timetable.lost_slot(list)).end
  if (try break_end(list)) <= end { end } else { none }
}

// When the break ends, if there's one now.
pub fn break_until(list: SittingList, evening: Evening, now: Moment) -> time.TimeOfDay? {
  claim if list.caught_up_to is some(given) {
    result == if now < evening.start() + 1m * given { some(evening.clock_at(given)) } else { none }
  }

  end = try break_end(list)
  if now < evening.start() + 1m * end { evening.clock_at(end) } else { none }
}

// This may be long past. An earlier release kept only the minutes that catching up lost.
fn break_end(list: SittingList) -> Int? {
  if list.caught_up_to is some(given) { given } else { timetable.lost_slot(list)?.end }
}

// Of the guests, only the one under way is told of a break, since it's when she's to sit.
pub fn break_told_to(
  number: Int,
  list: SittingList,
  evening: Evening,
  now: Moment,
) -> time.TimeOfDay? {
  if list.is_under_way(number) { break_until(list, evening, now) } else { none }
}
