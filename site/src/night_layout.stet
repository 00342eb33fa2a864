// The banner that's over each of a night's screens, with the host's tabs or the others' way out.
import icons { Icon }
import locale
import router
import widgets/tabs
import ../../share/names { isolated }
import ../../src/nights { NightCard }
import ./hand { Hand }
import ./layout { Shell }
import ./leave_button { LeaveButton }

table HostTab | label: Str {
  list        | "Sitting list"
  guests      | "Guests"
  setup       | "Set-up"
}

pub view NightLayout(id: Text, children: view()) at "/nights/{id}" in Shell {
  live card = await Server.nights.one(id)
  live selected = HostTab.from_name(router.segments().get(2) else "") else :list

  fn open(tab: HostTab) {
    if tab is :list { router.push("/nights/{id}") } else { router.push("/nights/{id}/{tab.name}") }
  }

  <title>"{isolated(@card.party.bride)}'s henna night"</title>
  <Banner card={@card}/>
  if @card.role is :host {
    <tabs.Tabs
      id="night"
      aria-label="This night"
      items={HostTab.all}
      selected={@selected}
      on.select={open(value)}
    >
      view label(tab) { {tab.label} }
    </tabs.Tabs>
    <tabs.Panel id="night" class="night-body">children()</tabs.Panel>
  } else {
    <div class="night-body">children()<LeaveButton card={@card}/></div>
  }
}

view Banner(card: NightCard) {
  <div class="festive banner">
    <div class="details">
      <p class="eyebrow">"Hosted by {isolated(card.host)}"</p>
      <h1>"{isolated(card.party.bride)}'s henna night"</h1>
      <ul class="facts">
        <li><Icon name={icons.calendar}/>{locale.date(card.evening.date, :full)}</li>
        <li><Icon name={icons.clock}/>{hours(card)}</li>
        if not card.party.place.is_blank() {
          <li><Icon name={icons.map_pin}/><bdi>{card.party.place}</bdi></li>
        }
      </ul>
      if not card.party.note.is_blank() { <p class="note" dir="auto">{card.party.note}</p> }
    </div>
    <Hand size={:grand} class="wide-only"/>
  </div>
}

// A reader who is somewhere else is told whose clocks these are.
fn hours(card: NightCard) -> Text {
  span = "{locale.time(card.evening.starts)} to {locale.time(card.evening.ends)}"
  if locale.zone_name() == card.evening.zone_name { return span }
  city = card.evening.zone_name.split('/').list().last() else ""
  "{span}, {city.replace("_", " ")} time"
}
