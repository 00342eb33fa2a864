// The nights that someone has a part in.
import locale
import ../../src/nights { NightCard }
import ./layout { Shell }

view HomeScreen() at "/" in Shell {
  live cards = await Server.nights.mine()

  <header>
    <h1>"Your henna nights"</h1>
    <a class="button primary" href="/new">"Host a night"</a>
  </header>
  if @cards.is_empty() {
    <p class="empty">
      "You have no nights yet. If you've been invited, open the link from your host."
    </p>
  }
  <ul class="night-cards">
    for card in @cards { <Card card={card}/> }
  </ul>
}

view Card(card: NightCard) {
  <li class="card">
    <h3>"{card.party.bride}'s henna night"</h3>
    <p class="muted">{locale.date(card.evening.date, :full)}</p>
  </li>
}
