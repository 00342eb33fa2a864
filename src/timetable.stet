// When each sitting is listed to begin and end, and when it's expected to.
import time
import ./evening { Evening }
import ./night { Stage }
import ./sitting_list { SittingList }

// Both are in minutes from the start of the evening.
pub data Slot { start: Int, end: Int }

// The bride's slot comes first, and then one for each turn.
pub fn slots(list: SittingList) -> List<Slot> {
  claim result.size == list.turns.size + 1
  claim result[0] == Slot { start: 0, end: list.terms.bride_minutes }
  claim every i in 0..list.turns.size {
    follows(result[i], gap_before(list, i), result[i + 1], list.turns[i].design.minutes)
  }

  // No two sittings overlap, and none runs past the artist's time.
  claim every i in 0..result.size {
    every j in 0..i { result[j].end <= result[i].start }
  }

  claim every slot in result { slot.end <= list.terms.artist_minutes }
  claim result[list.lost.after].end + list.lost.minutes <= list.terms.artist_minutes

  var end: Int = list.terms.bride_minutes
  var laid_out: List<Slot> = [Slot { start: 0, end }]
  for at, turn in list.turns {
    invariant end
      == list.terms.bride_minutes
        + list.turns[..at].sum(it => it.design.minutes)
        + if at > list.lost.after { list.lost.minutes } else { 0 }
    invariant laid_out.size == at + 1 and laid_out[at].end == end
    invariant every i in 0..at {
      follows(laid_out[i], gap_before(list, i), laid_out[i + 1], list.turns[i].design.minutes)
    }

    if at == list.lost.after { end += list.lost.minutes }
    laid_out.push(Slot { start: end, end: end + turn.design.minutes })
    end += turn.design.minutes
  }

  laid_out
}

spec fn gap_before(list: SittingList, turn: Int) -> Int {
  if turn == list.lost.after { list.lost.minutes } else { 0 }
}

spec fn follows(previous: Slot, gap: Int, slot: Slot, minutes: Int) -> Bool {
  slot.start == previous.end + gap and slot.end == slot.start + minutes
}

// A slot, as the clocks at the party will show it.
pub data Span { starts: time.TimeOfDay, ends: time.TimeOfDay }

// These are in the same order as `slots`.
pub fn spans(list: SittingList, evening: Evening) -> List<Span> {
  clock = evening.wall_clock()
  slots(list).map(slot => Span { starts: clock.at(slot.start), ends: clock.at(slot.end) })
}

// ## Lost minutes

// They come `after` the bride and that many guests.
pub data LostTime { after: Int, span: Span, minutes: Int }

pub fn lost_time(list: SittingList, evening: Evening) -> LostTime? {
  slot = try lost_slot(list)
  LostTime {
    after: list.lost.after,
    span: Span { starts: evening.clock_at(slot.start), ends: evening.clock_at(slot.end) },
    minutes: list.lost.minutes,
  }
}

pub fn lost_slot(list: SittingList) -> Slot? {
  claim (result is none) == (list.lost.minutes == 0)

  // No sitting is listed in them, and they don't run past the artist's time.
  claim if result is some(lost) {
    lost.end - lost.start == list.lost.minutes
      and lost.end <= list.terms.artist_minutes
      and every slot in slots(list) { slot.end <= lost.start or lost.end <= slot.start }
  }

  if list.lost.minutes == 0 { return none }
  start = slots(list)[list.lost.after].end
  Slot { start, end: start + list.lost.minutes }
}

// ## Expected times

// When each sitting should really take place, if the artist was free from that minute. These are in
// the same order as `slots`, with none for one that's ticked off.
pub fn expected_slots(list: SittingList, free_from: Int) -> List<Slot?> {
  spec listed = slots(list)
  claim result.size == listed.size
  claim every i in 0..result.size { (result[i] is none) == list.is_ticked(i) }

  // Nobody is expected before her listed time, or for less than her whole sitting.
  claim every i in 0..result.size {
    if result[i] is some(slot) {
      slot.start >= listed[i].start and slot.end - slot.start == listed[i].end - listed[i].start
    }
  }

  // No two expected sittings overlap, and none begins before the artist was free.
  claim every i in 0..result.size {
    if result[i] is some(slot) {
      slot.start >= free_from and every j in 0..i {
        if result[j] is some(earlier) { earlier.end <= slot.start }
      }
    }
  }

  // Nobody is expected any later than that takes.
  claim every i in 0..result.size {
    if result[i] is some(slot) {
      slot.start == listed[i].start
        or slot.start == free_from
        or any j in 0..i { result[j]?.end == slot.start }
    }
  }

  var expected = List<Slot?>(), free = free_from
  for at, slot in slots(list) {
    if list.is_ticked(at) {
      expected.push(none)
      continue
    }

    start = max(slot.start, free)
    free = start + (slot.end - slot.start)
    expected.push(Slot { start, end: free })
  }

  expected
}

// When the last waiting sitting should end, and how far that is past the artist's end, if it is.
pub data Finish { at: time.TimeOfDay, minutes_over: Int }

// `later` is in the same order as `slots`, and has each expected start that's after the listed one.
pub data Forecast { later: List<time.TimeOfDay?>, finish: Finish? }

// This has nothing to say until the evening has begun, or once it's over.
pub fn forecast(list: SittingList, evening: Evening, stage: Stage) -> Forecast {
  listed = slots(list)
  if stage is not :begun {
    return Forecast { later: listed.map(_ => none), finish: none }
  }

  clock = evening.wall_clock()
  expected =
    expected_slots(list, list.latest_tick().map(tick => evening.minutes_until(tick)) else 0)
  Forecast {
    later: List.filled_by(listed.size, at => {
      slot = try expected[at]
      if slot.start > listed[at].start { clock.at(slot.start) } else { none }
    }),
    finish: expected.filter_map(slot => slot).last().map(last => Finish {
      at: clock.at(last.end),
      minutes_over: max(last.end - list.terms.artist_minutes, 0),
    }),
  }
}
