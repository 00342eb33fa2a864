// Says that a turn which is still to come belongs to someone who has left, or been removed.
import ../../share/names { isolated }
import ../../src/order { Sitting }
import ./email { with_email }

// Goes beside her name.
pub view HasLeft(has_left: Bool) {
  if has_left { " " <span class="badge warning has-left">"Has left"</span> }
}

// Her name, for a sentence or a question.
pub fn named(sitting: Sitting, email: Text?) -> Text {
  who = with_email(isolated(sitting.name), email)
  if sitting.has_left { "{who} (has left)" } else { who }
}
