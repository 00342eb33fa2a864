// Setting up a night, and finding one's own.
import calls { Edit }
import text_search
import tzdata
import server/backend { Now, Tx, User }
import ./access { NightRole, Seat }
import ./account
import ./evening { Evening }
import ./night { Night, Party, Stage }
import ./order { Order }
import ./setup { Setup }
import ./sitting_list { SittingList }
import ./state { State }
import ./turns { GuestPage, OwnTurn }

// What everyone who has a part in a night may see of it.
pub data NightCard {
  key id: Text,
  role: NightRole,
  host: Text,
  party: Party,
  evening: Evening,
  stage: Stage,
  own_turn: OwnTurn?,
}

fn card_for(db: State, user: User, seat: Seat, now: Moment) -> NightCard {
  Night { host_id, party, evening, .. } = seat.night
  NightCard {
    id: seat.night_id,
    role: seat.role,
    host: account.name_of(db, host_id),
    party,
    evening,
    stage: seat.night.stage(now),
    own_turn: turns.own_turn(seat.night, user.id, now),
  }
}

// The soonest night comes first.
export query mine(user: User, db: State, now: Now) -> List<NightCard> {
  // So it shows nothing that `one` wouldn't, which privacy.stet covers.
  claim succeeds
    and every card in result { one(user, db, now, card.id) returns shown and shown == card }

  seats = access.seats(db, user).sorted_by(seat => seat.night.evening.start())
  seats.map(seat => card_for(db, user, seat, now))
}

export query one(user: User, db: State, now: Now, id: Text) -> NightCard {
  card_for(db, user, access.seat(db, user, id, :visit), now)
}

pub type NightPage = whole(order: Order, may_manage: Bool) | own(GuestPage)

export query page(user: User, db: State, now: Now, id: Text) -> NightPage {
  seat = access.seat(db, user, id, :visit)
  if not seat.may(:see_order) { return :own(turns.page_for(seat.night, user.id, now)) }
  :whole(order.of(db, seat.night, seat.left_turns(), now), seat.may(:manage))
}

export mutation create(edit db: State, edit tx: Tx, setup: Setup) -> Text {
  setup.evening.check(tx.now)
  (id, invitation_code) = (tx.new_id(), tx.new_id())
  night = Night {
    host_id: tx.user_id,
    party: setup.party,
    evening: setup.evening,
    list: SittingList(setup.terms()),
    invitation_code,
  }

  access.add(edit db, id, night)
  id
}

export query setup_of(user: User, db: State, id: Text) -> Setup {
  Setup.of(access.seat(db, user, id, :manage).night)
}

export mutation update(edit db: State, edit tx: Tx, id: Text, change: Edit<Setup>) -> Setup {
  saved = access.change(edit db, tx, id, :manage, (edit night) => {
    setup = change.over(Setup.of(night))
    if setup.evening != night.evening {
      setup.evening.check(tx.now, saved_date: night.evening.date)
    }

    is_start_moved = setup.evening.start() != night.evening.start()
    night.list.set_terms(setup.terms(saved: night.list.terms), is_start_moved: is_start_moved)
    night.party = setup.party
    night.evening = setup.evening
  })

  Setup.of(saved)
}

export mutation delete(edit db: State, edit tx: Tx, id: Text) { access.delete(edit db, tx, id) }

const max_zones_offered = 12

export query zones_matching(_user: User, words: Text) -> List<Text> {
  wanted = text_search.fold(words)  // once, and not for each zone, since it can be very long
  var names =
    tzdata.names().filter(name => text_search.fold(name.replace("_", " ")).contains(wanted))
  names.truncate(max_zones_offered)
  names
}
