// A guest's current time and design.
import locale
import ../../src/turns { OwnTurn }
import ./hand { Hand }

pub view Ticket(turn: OwnTurn, turn_count: Int) {
  <section class="card ticket" aria-label="Your turn" aria-live="polite">
    <Hand size={turn.design.size}/>
    <dl>
      <div>
        <dt class="eyebrow">"Your time"</dt>
        <dd class="headline">{locale.time(turn.span.starts)}</dd>
        <dd class="muted">
          "Until {locale.time(turn.span.ends)}. You're guest {turn.place} of {turn_count}."
        </dd>
      </div>
      <div>
        <dt class="eyebrow">"Your design"</dt>
        <dd class="headline" dir="auto">{turn.design.name}</dd>
        <dd class="muted">{why_this_design(turn)}</dd>
      </div>
    </dl>
  </section>
}

fn why_this_design(turn: OwnTurn) -> Text {
  if turn.design == turn.asked { return "{turn.design.minutes} min, just as you asked." }
  "{turn.design.minutes} min. You asked for “{turn.asked.name}”, and it was trimmed so that everyone gets a turn."
}
