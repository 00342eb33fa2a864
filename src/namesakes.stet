// Email addresses, by which the host tells apart people who have the same name. No other query
// about a night can read the accounts, so this is the only one that could send an address.
import unicode
import server/backend { User }
import server/http
import server/members { Members }
import ./access
import ./account
import ./night { Night }
import ./state { database, State }
import ./turn { Sitter }

// `turn_number` is none if she has no turn.
pub data Address { key guest_id: Text, turn_number: Int?, email: Text }

// Everyone's page asks, since the host's can't be drawn without this. The others are sent none.
export query addresses(user: User, request: http.Request, id: Text) -> List<Address> {
  accounts = database.members()
  database.read(request, db => addresses_for(user, db, accounts, id))
}

pub fn addresses_for(user: User, db: State, accounts: Members, id: Str) -> List<Address> {
  // Only the host is sent any, and only of someone who has joined and shares her name.
  claim if succeeds {
    every address in result {
      db.night(id) is some(night)
        and night.host_id == user.id
        and night.guest_ids.has(address.guest_id)
        and shares_name(db, night, address.guest_id)
        and accounts.get(address.guest_id)?.name == address.email
    }
  }

  seat = access.seat(db, user, id, :visit)
  if not seat.may(:manage) { return [] }
  namesakes(db, seat.night).filter_map(guest_id => Address {
    guest_id,
    turn_number: seat.night.list.turn_of(guest_id)?.request.number,
    email: (try accounts.get(guest_id)).name,
  })
}

fn namesakes(db: State, night: Night) -> List<Text> {
  claim every guest_id in result {
    night.guest_ids.has(guest_id) and shares_name(db, night, guest_id)
  }

  claim every guest_id in night.guest_ids {
    result.has(guest_id) or not shares_name(db, night, guest_id)
  }

  everyone = night.guest_ids.map(id => Sitter.account(id))
    + night.list.turns.map(turn => turn.request.sitter)
  var first = Map<Text, Sitter>(), shared = Set<Text>()
  for at, person in everyone {
    invariant every i in 0..at { first.has(name_key(db, everyone[i])) }
    invariant every key, one in first { everyone[..at].has(one) and name_key(db, one) == key }
    invariant every key: Text {
      shared.has(key) == any i in 0..at {
        name_key(db, everyone[i]) == key and first.get(key) != everyone[i]
      }
    }

    key = name_key(db, person)
    if first.get_or_insert(key, person) != person { shared.add(key) }
  }

  prove every person in everyone {
    shared.has(name_key(db, person)) == any other in everyone {
      other != person and name_key(db, other) == name_key(db, person)
    }
  }

  prove every guest_id in night.guest_ids {
    shared.has(name_key(db, :account(guest_id))) == shares_name(db, night, guest_id)
  }

  night.guest_ids.filter(guest_id => shared.has(name_key(db, :account(guest_id))))
}

fn name_key(db: State, person: Sitter) -> Text {
  unicode.name_key(account.name_of_sitter(db, person))
}

// Whether anyone else who has joined or has a turn goes by her name.
spec fn shares_name(db: State, night: Night, guest_id: Str) -> Bool {
  her = Sitter.account(guest_id)
  (any other in night.guest_ids {
    other != guest_id and name_key(db, :account(other)) == name_key(db, her)
  })
    or any turn in night.list.turns {
      turn.request.sitter != her and name_key(db, turn.request.sitter) == name_key(db, her)
    }
}
