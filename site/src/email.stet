// The address that tells a guest from another of her name. Only the host is sent any.
import ../../share/names { isolated }
import ../../src/namesakes { Address }

pub fn email_of_turn(addresses: [Address], number: Int) -> Text? {
  addresses.first_where(address => address.turn_number == number)?.email
}

pub fn email_of_guest(addresses: [Address], guest_id: Str) -> Text? {
  addresses.first_where(address => address.guest_id == guest_id)?.email
}

// For a label or a question.
pub fn with_email(name: Str, email: Text?) -> Text {
  if email is some(address) { "{name} ({isolated(address)})" } else { name }
}

pub view Email(email: Text?) {
  if email is some(address) { <bdi class="email screen-only">{address}</bdi> }
}
