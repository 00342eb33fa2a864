// The whole order of sittings, as the host and the artist see it.
import fields
import ../share/designs { Design }
import ./account
import ./night { Night, Stage }
import ./sitting_list { Allotment, SittingList }
import ./state { State }
import ./timetable { Span }
import ./turn { Turn, total_minutes }

// The bride's is the one with no `henna`.
pub data Sitting {
  key number: Int,
  name: Text,
  span: Span,
  minutes: Int,
  henna: Allotment?,
  is_by_name: Bool = false,
}

pub Sitting is fields.Fields

// `places_left` is how many more guests could be fitted in, by trimming everyone.
pub data Order {
  stage: Stage,
  sittings: List<Sitting>,
  designs: List<Design>,
  spare_minutes: Int,
  places_left: Int,
}

pub fn of(db: State, night: Night, now: Moment) -> Order {
  list = night.list
  spans = timetable.spans(list, night.evening)
  var sittings: List<Sitting> = [
    Sitting {
      number: sitting_list.bride_number,
      name: night.party.bride,
      span: spans[0],
      minutes: list.terms.bride_minutes,
      henna: none,
    },
  ]
  for at, turn in list.turns { sittings.push(guest_sitting(db, list, turn, spans[at + 1])) }

  Order {
    stage: night.stage(now),
    sittings,
    designs: list.terms.designs,
    spare_minutes: list.terms.guest_minutes() - total_minutes(list.turns),
    places_left: list.places_left(),
  }
}

fn guest_sitting(db: State, list: SittingList, turn: Turn, span: Span) -> Sitting {
  Sitting {
    number: turn.request.number,
    name: match turn.request.sitter {
      :account(user_id) => account.name_of(db, user_id)
      :by_name(name) => name
    },
    span,
    minutes: turn.design.minutes,
    henna: list.allotment(turn),
    is_by_name: turn.request.sitter is :by_name(_),
  }
}
