// The nights that someone has a part in.
import locale
import ../../share/names { isolated }
import ../../src/access { NightRole }
import ../../src/nights { NightCard }
import ./expected { Expected }
import ./hand { Hand }
import ./layout { Shell }

view HomeScreen() at "/" in Shell {
  live cards = await Server.nights.mine()
  live coming = @cards.filter(card => card.stage is not :over)
  live past = @cards.filter(card => card.stage is :over).reversed()

  <header>
    <h1>"Your henna nights"</h1>
    <a class="button primary" href="/new">"Host a night"</a>
  </header>
  if @coming.is_empty() {
    <div class="empty">
      <Hand size={:large}/>
      <p>
        "You have no nights coming up. If you've been invited to one, open the link from its host."
      </p>
    </div>
  } else {
    <Cards cards={@coming}/>
  }
  if not @past.is_empty() {
    <h2>"Past nights"</h2>
    <Cards cards={@past}/>
  }
}

view Cards(cards: List<NightCard>) {
  <ul class="night-cards">
    for card in cards {
      <li>
        <a class="festive" href="/nights/{card.id}" aria-label="{card.party.bride}'s henna night">
          <div>
            <p class="eyebrow">{part_in(card.role)}</p>
            <h3>"{isolated(card.party.bride)}'s henna night"</h3>
            <p>{locale.date(card.evening.date, :full)}</p>
            if card.own_turn is some(turn) {
              <p class="own-turn">
                "Your turn: {locale.time(turn.span.starts)}, {isolated(turn.henna.design.name)}"
              </p>
              <Expected at={turn.expected}/>
            } else if card.role is :guest and card.stage is :open {
              <p class="own-turn">"You haven't reserved a turn yet"</p>
            }
          </div>
          <Hand size={:grand}/>
        </a>
      </li>
    }
  </ul>
}

table part_in(role: NightRole) -> Str {
  :host   => "You're the host"
  :artist => "You're the artist"
  :guest  => "You're a guest"
}
