// Setting up a night, and finding one's own.
import calls { Edit }
import text_search
import tzdata
import server/backend { Now, Tx, User }
import ./access
import ./evening { Evening }
import ./night { Night, Party }
import ./setup { Setup }
import ./sitting_list { SittingList }
import ./state { State }

pub data NightCard { key id: Text, party: Party, evening: Evening, is_over: Bool }

// The soonest night comes first.
export query mine(user: User, db: State, now: Now) -> List<NightCard> {
  access.seats(db, user).sorted_by(seat => seat.night.evening.start()).map(seat => NightCard {
    id: seat.night_id,
    party: seat.night.party,
    evening: seat.night.evening,
    is_over: seat.night.evening.end() <= now,
  })
}

export mutation create(edit db: State, edit tx: Tx, setup: Setup) -> Text {
  setup.evening.check(tx.now)
  id = tx.new_id()
  list = SittingList(setup.terms())
  access.add(edit db, id, Night {
    host_id: tx.user_id,
    party: setup.party,
    evening: setup.evening,
    list,
  })

  id
}

export query setup_of(user: User, db: State, id: Text) -> Setup {
  Setup.of(access.night(db, user, id))
}

export mutation update(edit db: State, edit tx: Tx, id: Text, change: Edit<Setup>) -> Setup {
  saved = access.change(edit db, tx, id, (edit night) => {
    setup = change.over(Setup.of(night))
    if setup.evening != night.evening { setup.evening.check(tx.now) }
    night.list.set_terms(setup.terms())
    night.party = setup.party
    night.evening = setup.evening
  })

  Setup.of(saved)
}

export mutation delete(edit db: State, edit tx: Tx, id: Text) { access.delete(edit db, tx, id) }

const max_zones_offered = 12

export query zones_matching(_user: User, words: Text) -> List<Text> {
  var names = tzdata.names().filter(name => text_search.contains(name.replace("_", " "), words))
  names.truncate(max_zones_offered)
  names
}
