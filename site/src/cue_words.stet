// The words for each cue. src/cues.stet decides who gets which.
import locale
import time
import ../../src/cues { Cue }

// Evenings run late, so on the night this tells a guest more than her time does.
pub view Progress(cue: Cue) { <p class="progress" role="status">{for_guest(cue)}</p> }

fn for_guest(cue: Cue) -> Text {
  match cue {
    :called => "It's your turn. The artist is ready for you."
    :starts_at(start) => "You start at {locale.time(start)}."
    :after_break => "You're first after the break."
    :behind(1) => "You're next."
    :behind(sittings) => "There are {sittings} sittings before yours."
    :done => "Your henna is done. Let it dry!"
  }
}

// This goes over the name of the first sitting that isn't ticked off.
pub fn for_artist(cue: Cue) -> Text {
  match cue {
    :called => "Sitting now"
    :starts_at(start) => "Starting at {locale.time(start)}"
    :after_break => "After the break"
    :behind(_) | :done => panic("she's waiting, and nobody ahead of her is")
  }
}

pub view BreakNotice(until: time.TimeOfDay?) {
  if until is some(end) {
    <p class="alert break screen-only" role="status">"The break ends at {locale.time(end)}."</p>
  }
}
