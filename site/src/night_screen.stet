// A night's main screen.
import ./night_layout { NightLayout }

view NightScreen(id: Text) at "/nights/{id}" in NightLayout {
  <p class="empty">"Nobody has reserved yet."</p>
}
