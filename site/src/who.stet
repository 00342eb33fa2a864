// How the host and the artist are shown someone's name. Names are often in Arabic, so each is set
// apart from the words round it.
import ../../share/names { isolated }
import ../../src/catching_up { Resized }
import ../../src/guests { Guest }
import ../../src/namesakes { Address }
import ../../src/order { Sitting }

// `email` tells her from another of her name, and only the host is sent any. She `has_left` if her
// turn is still to come, and she has left the night or been removed.
pub type Who { name: Text, email: Text?, has_left: Bool = false }

pub fn Who.of_sitting(sitting: Sitting, addresses: [Address]) -> Who {
  Who.of_turn(sitting.number, sitting.name, sitting.has_left, addresses)
}

pub fn Who.of_resized(turn: Resized, addresses: [Address]) -> Who {
  Who.of_turn(turn.number, turn.name, turn.has_left, addresses)
}

fn Who.of_turn(number: Int, name: Str, has_left: Bool, addresses: [Address]) -> Who {
  Who { name, email: addresses.first_where(it => it.turn_number == number)?.email, has_left }
}

pub fn Who.of_guest(guest: Guest, addresses: [Address]) -> Who {
  Who { name: guest.name, email: addresses.first_where(it => it.guest_id == guest.id)?.email }
}

// Her address is never printed. Other attributes go on the name itself, unless it's a heading.
pub view Name(who: Who, is_heading: Bool = false, ...bdi) {
  if is_heading { <h2><bdi>{who.name}</bdi></h2> } else { <bdi ...>{who.name}</bdi> }
  if who.has_left { " " <span class="badge warning has-left">"Has left"</span> }
  if who.email is some(address) { <bdi class="email screen-only">{address}</bdi> }
}

// This has her address too, so it has to go somewhere that isn't printed, such as a dialog.
pub fn Who.in_sentence(self) -> Text {
  words = @with_email(isolated(@name))
  if @has_left { "{words} (has left)" } else { words }
}

// For a label that's only read aloud.
pub fn Who.in_label(self) -> Text { @with_email(@name) }

fn Who.with_email(self, name: Str) -> Text {
  if @email is some(address) { "{name} ({isolated(address)})" } else { name }
}
