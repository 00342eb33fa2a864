// The whole order of sittings, as the host and the artist see it.
import calls
import fields
import time
import server/backend { Tx }
import ../share/designs { Design }
import ../share/warnings { Warning }
import ./access { Action }
import ./account
import ./catching_up { Plan }
import ./cues { Cue }
import ./night { Night, Stage }
import ./sitting_list { SittingList }
import ./state { State }
import ./terms { Allotment }
import ./timetable { Finish, LostTime, Span }
import ./turn { Turn, total_minutes }

// The bride's is the one with no `henna`. A tick from an earlier release has no `ticked_at`, and
// `expected` is none unless it's later than `span`. `has_left` is false once she's ticked off.
pub data Sitting {
  key number: Int,
  name: Text,
  span: Span,
  minutes: Int,
  henna: Allotment?,
  is_done: Bool,
  is_by_name: Bool = false,
  has_left: Bool = false,
  ticked_at: time.TimeOfDay? = none,
  expected: time.TimeOfDay? = none,
}

pub Sitting is fields.Fields

// `places_left` is how many more guests could be fitted in, by trimming everyone. `catch_up` is
// what to suggest to the host, if she could catch up now. `cue` is for the first sitting that isn't
// ticked off, or none if they all are.
pub data Order {
  stage: Stage,
  sittings: List<Sitting>,
  designs: List<Design>,
  spare_minutes: Int,
  places_left: Int,
  lost: LostTime?,
  cue: Cue?,
  break_until: time.TimeOfDay?,
  finish: Finish?,
  catch_up: Plan?,
}

pub fn of(db: State, night: Night, left_turns: [Int], now: Moment) -> Order {
  list = night.list
  spans = timetable.spans(list, night.evening)
  var sittings: List<Sitting> = [
    Sitting {
      number: sitting_list.bride_number,
      name: night.party.bride,
      span: spans[0],
      minutes: list.terms.bride_minutes,
      henna: none,
      is_done: list.done.has(sitting_list.bride_number),
    },
  ]
  for at, turn in list.turns {
    has_left = left_turns.has(turn.request.number)
    sittings.push(guest_sitting(db, list, turn, spans[at + 1], has_left))
  }

  (stage, clocks) = (night.stage(now), night.evening.clocks())
  forecast = timetable.forecast(list, night.evening, stage)
  for at, edit sitting in sittings {
    sitting.expected = forecast.later[at]
    sitting.ticked_at =
      list.ticks.get(sitting.number).map(tick => clocks.to_local(tick.minute).time)
  }

  first_waiting = sittings.find_where(sitting => not sitting.is_done)
  Order {
    stage,
    sittings,
    designs: list.terms.designs,
    spare_minutes: list.room() - total_minutes(list.turns),
    places_left: list.places_left(),
    lost: timetable.lost_time(list, night.evening),
    cue: first_waiting.map(at => cues.cue_for(list, night.evening, now, at, forecast.later[at])),
    break_until: cues.break_until(list, night.evening, now),
    finish: forecast.finish,
    catch_up: catching_up.suggestion(night, now),
  }
}

fn guest_sitting(db: State, list: SittingList, turn: Turn, span: Span, has_left: Bool) -> Sitting {
  Sitting {
    number: turn.request.number,
    name: account.name_of_sitter(db, turn.request.sitter),
    span,
    minutes: turn.design.minutes,
    henna: list.terms.allotment(turn),
    is_done: list.done.has(turn.request.number),
    is_by_name: turn.request.sitter is :by_name(_),
    has_left,
  }
}

// A tick fixes that guest's design, so it waits until the list is final.
export mutation set_done(
  edit db: State,
  edit tx: Tx,
  id: Text,
  number: Int,
  is_done: Bool,
  agreed: Warning? = none,
) {
  // One touch sends this, so it mustn't change anyone's size or listed time, unless the host has
  // agreed to that as she takes a tick back.
  claim if succeeds {
    (old db).night(id) is some(before)
      and db.night(id) is some(after)
      and (after.list.turns == before.list.turns
        or (not is_done and agreed is some(:resizes) and before.host_id == tx.user_id))
      and after.list.lost == before.list.lost
      and after.list.terms == before.list.terms
      and after.evening == before.evening
  }

  action: Action = if agreed is none { :tick_off } else { :manage }
  access.change(edit db, tx, id, action, (edit night) => {
    // If the list was reopened while the host was being asked, her tick has just gone already.
    if night.stage(tx.now) is :open and (is_done or agreed is none) {
      fail calls.invalid("Sittings can be ticked off once the list is final.")
    }

    earlier = copy night.list.turns
    night.list.set_done(number, is_done, minute: tx.now.round_down(1m))
    if night.list.turns != earlier {
      access.check_may(night, tx.user_id, :resize)
      warnings.check_agreed(:resizes, agreed, "That would change the sizes.")
    }
  })
}
