// When each sitting begins and ends.
import time
import ./evening { Evening }
import ./sitting_list { SittingList }

// Both are in minutes from the start of the evening.
pub data Slot { start: Int, end: Int }

// The bride's slot comes first, and then one for each turn.
pub fn slots(list: SittingList) -> List<Slot> {
  claim result.size == list.turns.size + 1
  claim result[0] == Slot { start: 0, end: list.terms.bride_minutes }
  claim every i in 0..list.turns.size {
    follows(result[i], result[i + 1], list.turns[i].design.minutes)
  }

  // No two sittings overlap, and none runs past the artist's time.
  claim every i in 0..result.size {
    every j in 0..i { result[j].end <= result[i].start }
  }

  claim every slot in result { slot.end <= list.terms.artist_minutes }

  var end: Int = list.terms.bride_minutes
  var laid_out: List<Slot> = [Slot { start: 0, end }]
  for at, turn in list.turns {
    invariant end == list.terms.bride_minutes + list.turns[..at].sum(it => it.design.minutes)

    laid_out.push(Slot { start: end, end: end + turn.design.minutes })
    end += turn.design.minutes
  }

  laid_out
}

spec fn follows(previous: Slot, slot: Slot, minutes: Int) -> Bool {
  slot.start == previous.end and slot.end == slot.start + minutes
}

// A slot, as the clocks at the party will show it.
pub data Span { starts: time.TimeOfDay, ends: time.TimeOfDay }

// These are in the same order as `slots`.
pub fn spans(list: SittingList, evening: Evening) -> List<Span> {
  (clocks, start) = (evening.clocks(), evening.start())
  slots(list).map(slot => Span {
    starts: clocks.to_local(start + 1m * slot.start).time,
    ends: clocks.to_local(start + 1m * slot.end).time,
  })
}
