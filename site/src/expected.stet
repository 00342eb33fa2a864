// Times that follow the ticks. None of them is printed.
import locale
import time
import ../../src/timetable { Finish }

// Goes beside a listed time, and draws nothing unless she's expected later.
pub view Expected(at: time.TimeOfDay?) {
  if at is some(later) {
    <strong class="expected screen-only">"Expected " <span>{locale.time(later)}</span></strong>
  }
}

pub view FinishNotice(finish: Finish) {
  <p class="alert finish screen-only" class.warning={finish.minutes_over > 0} role="status">
    "The last sitting should finish at {locale.time(finish.at)}"
    if finish.minutes_over > 0 {
      ", {finish.minutes_over.with_noun("minute", "minutes")} past the artist's end"
    }
    "."
  </p>
}
