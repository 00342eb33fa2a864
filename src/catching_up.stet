// How the host brings the list up to date with an evening that has run late, or plans a break.
import calls { Seen }
import time
import server/backend { Now, Tx, User }
import ../share/designs { Design, Minutes }
import ../share/refusals
import ./access
import ./account
import ./evening { Evening, max_minutes }
import ./night { Night }
import ./rules
import ./sitting_list { Lost }
import ./state { State }
import ./terms { Allotment, Terms }
import ./timetable

// When the guest under way began or will begin, and when the artist is to leave.
pub data Plan { begins: time.TimeOfDay, ends: time.TimeOfDay }

// Returns none unless it's time that the host could catch up.
pub fn suggestion(night: Night, now: Moment) -> Plan? {
  if now < night.evening.start() or night.list.under_way() is none { return none }
  clock = night.evening.clock_at(suggested_minute(night))
  Plan { begins: time.TimeOfDay { ..clock, second: 0, ms: 0 }, ends: night.evening.ends }
}

// A tick from another day, as on a night that was postponed, would be taken for a time tonight.
fn suggested_minute(night: Night) -> Int {
  Night { list, evening, .. } = night
  tick = list.latest_tick().map(it => evening.minutes_until(it))
  if tick is some(minute) and minute > -max_minutes { return minute }
  at = list.turns.find_where(turn => turn == list.under_way()) else panic("a guest is under way")
  timetable.slots(list)[at + 1].start
}

// All that decides what a plan does, and the break that it would replace.
pub data Basis {
  evening: Evening,
  terms: Terms,
  turns: List<(Int, Allotment)>,
  done: Set<Int>,
  latest_tick: Moment?,
  lost: Lost,
  caught_up_to: Int?,
}

fn Basis.of(night: Night) -> Basis {
  list = night.list
  Basis {
    evening: night.evening,
    terms: list.terms,
    turns: list.turns.map(turn => (turn.request.number, list.terms.allotment(turn))),
    done: list.done,
    latest_tick: list.latest_tick(),
    lost: list.lost,
    caught_up_to: list.caught_up_to,
  }
}

pub data Resized { key number: Int, name: Text, has_left: Bool, from: Design, to: Design }

// `begins` is when the guest under way would be listed, and `finish` is when the last would end.
pub data Preview {
  basis: Basis,
  begins: time.TimeOfDay,
  lost_minutes: Int,
  resized: List<Resized>,
  finish: time.TimeOfDay,
}

// `earliest_end` is the first that would do. It's sent as a time for the page to write in its
// reader's own way.
pub data TooShort { earliest_end: time.TimeOfDay }

pub type Outlook = fits(Preview) | refused(TooShort)

// Tries the plan on a copy of the night, so that the answer can't differ from the real one.
export query preview(user: User, db: State, now: Now, id: Text, plan: Plan) -> Outlook {
  night = access.seat(db, user, id, :manage).night
  var trial = copy night
  carry_out(edit trial, plan, now) catch TooShort(why) { return :refused(why) }

  earlier = Map.of(night.list.turns, turn => (turn.request.number, turn.design))
  spans = timetable.spans(trial.list, trial.evening)
  :fits(Preview {
    basis: Basis.of(night),
    begins: spans[trial.list.lost.after + 1].starts,
    lost_minutes: trial.list.lost.minutes,
    resized: trial.list.turns.filter_map(turn => {
      from = earlier.get(turn.request.number) else panic("catching up adds nobody")
      if from == turn.design { return none }
      name = account.name_of_sitter(db, turn.request.sitter)
      Resized {
        number: turn.request.number,
        name,
        has_left: night.has_left(turn),
        from,
        to: turn.design,
      }
    }),
    finish: spans[spans.size - 1].ends,
  })
}

// She passes the basis of the preview that she was shown.
export mutation confirm(edit db: State, edit tx: Tx, id: Text, plan: Plan, seen: Seen<Basis>) {
  // It's the host's, once the start has passed and a guest is under way. That guest keeps her
  // design, nobody is dropped, and the artist's time isn't cut short.
  claim if succeeds {
    (old db).night(id) is some(before)
      and db.night(id) is some(after)
      and before.host_id == tx.user_id
      and tx.now >= before.evening.start()
      and before.list.under_way() is not none
      and after.list.under_way() == before.list.under_way()
      and before.list.requests().all(request => after.list.requests().has(request))
      and after.evening.start() == before.evening.start()
      and after.evening.end() >= before.evening.end()
  }

  access.change(edit db, tx, id, :manage, (edit night) => {
    seen.check_unchanged(
      Basis.of(night),
      "The list has just changed. Look again before you catch up.",
    )
    carry_out(edit night, plan, tx.now) catch TooShort(why) {
      time.TimeOfDay { hour, minute, .. } = why.earliest_end
      fail calls.invalid(refusals.needs_later_end("{hour.zero_pad(2)}:{minute.zero_pad(2)}"))
    }
  })
}

fn carry_out(edit night: Night, plan: Plan, now: Moment) {
  claim if succeeds {
    night.evening == Evening { ..old night.evening, ends: plan.ends }
      and if plan.ends == old night.evening.ends {
        night.list.terms.artist_minutes == old night.list.terms.artist_minutes
      } else {
        night.evening.lasts(night.list.terms.artist_minutes)
      }
  }

  claim identical(night, Night { ..old night, list: night.list, evening: night.evening })
  claim if succeeds { night.list.is_fair() and night.list.latest_tick() is none }
  claim rules.keeps_sat_turns(old night.list, night.list)

  if now < night.evening.start() {
    fail calls.invalid("You can catch up once the evening has started.")
  }

  night.list.check_under_way()
  evening = Evening { ..night.evening, ends: plan.ends }
  is_extended = plan.ends != night.evening.ends
  if is_extended and evening.end() <= night.evening.end() {
    fail calls.invalid("Keep the artist's end, or choose a later one.")
  }

  // From anywhere in the longest evening, the 12 hours each way take in all of it.
  begins = evening.minutes_until_nearest(plan.begins, suggested_minute(night).clamp(0, max_minutes))
  minutes = if is_extended { evening.minutes() } else { night.list.terms.artist_minutes }
  needed = night.list.minutes_to_catch_up(begins)
  if needed > minutes {
    earliest_end = evening.earliest_end(needed, now) else fail calls.invalid(
      "Not everyone would fit, even with the smallest design and the artist's longest stay of 12 hours."
    )
    fail TooShort { earliest_end }
  }

  if is_extended { evening.check(now, saved_date: evening.date) }

  night.list.catch_up(begins, Minutes(minutes))
  night.evening = evening
}
