// A guest's current time and design.
import locale
import ../../share/names { isolated }
import ../../src/terms { Allotment, Dropped }
import ../../src/turns { OwnTurn }
import ./expected { Expected }
import ./hand { Hand }

pub view Ticket(turn: OwnTurn, turn_count: Int) {
  <section class="card ticket" aria-label="Your turn" aria-live="polite">
    <Hand size={turn.henna.design.size}/>
    <dl>
      <div>
        <dt class="eyebrow">"Your time"</dt>
        <dd class="headline">{locale.time(turn.span.starts)}<Expected at={turn.expected}/></dd>
        <dd class="muted">
          if turn.expected is none { "Until" } else { "Listed until" }
          " {locale.time(turn.span.ends)}. You're guest {turn.place} of {turn_count}."
        </dd>
      </div>
      <div>
        <dt class="eyebrow">"Your design"</dt>
        <dd class="headline" dir="auto">{turn.henna.design.name}</dd>
        <dd class="muted">{why_this_design(turn.henna)}</dd>
      </div>
    </dl>
  </section>
}

fn why_this_design(henna: Allotment) -> Text {
  Allotment { asked, allowed, design, dropped } = henna
  if design == asked and dropped is none { return "{design.minutes} min, with nothing trimmed." }
  request = match dropped {
    none => "You asked for “{isolated(asked.name)}”"
    some(Dropped { name: some(name) }) =>
      "You asked for “{isolated(name)}”, which is no longer offered"
    some(_) => "The size that you asked for is no longer offered"
  }

  if design == asked { return "{design.minutes} min. {request}." }
  reason = if design == allowed {
    "the host has set a smaller size"
  } else if dropped is none {
    "it was trimmed so that everyone gets a turn"
  } else {
    "the next size was trimmed so that everyone gets a turn"
  }

  "{design.minutes} min. {request}, and {reason}."
}
