// What scenes share: ways to act on a night, and to read it back. The nights that they start from
// are in sample_nights.tests, and the accounts are in account.tests.
import calls { Edit, Seen }
import test_tabs { BrowserTab, css }
import time
import server/scenarios { TestClient, wait }
import ../share/designs { DesignSize }
import ./account { joined, signed_in }
import ./catching_up { Plan, Preview }
import ./evening { clock }
import ./guests
import ./hosting
import ./invitations
import ./leaving
import ./nights
import ./order { Order }
import ./setup { Setup }
import ./turns

// A night in a scene, and its host.
pub data Hosted { host: TestClient, id: Text }

// ## Who is there

pub fn Hosted.code(self) -> Text { @host.send(Server.guests.list(@id)).invitation_code }

// She accepts the invitation, by its current link.
pub fn Hosted.admit(self, take person: TestClient) -> ignorable TestClient {
  person.send(Server.invitations.accept(@id, @code()))
  person
}

// Makes an account, and accepts the invitation with it.
pub fn Hosted.guest(self, name: Str) -> TestClient { @admit(joined(name)) }

pub fn guest_asking(night: Hosted, name: Str, size: DesignSize) -> TestClient {
  guest = night.guest(name)
  guest.send(Server.turns.reserve(night.id, size))
  guest
}

pub fn artist_for(night: Hosted, name: Str = "Naima") -> TestClient {
  artist = night.guest(name)
  night.host.send(Server.guests.name_artist(night.id, guest_id(night, name)))
  artist
}

pub fn guest_id(night: Hosted, name: Str) -> Text {
  guests = night.host.send(Server.guests.list(night.id)).guests
  guests.first_where(guest => guest.name == name)?.id else panic("she hasn't joined")
}

pub fn who_has_joined(night: Hosted) -> List<Text> {
  night.host.send(Server.guests.list(night.id)).guests.map(guest => guest.name)
}

pub fn leave_as(night: Hosted, name: Str) { signed_in(name).send(Server.leaving.leave(night.id)) }

// ## What the host does

pub fn edit_setup(night: Hosted, change: fn(edit Setup)) {
  saved = night.host.send(Server.nights.setup_of(night.id))
  var edited = copy saved
  change(edit edited)
  _ = night.host.send(Server.nights.update(night.id, Edit.of(saved, edited)))
}

pub fn finalize(night: Hosted) {
  night.host.send(Server.hosting.make_final(night.id, Seen.of(order_of(night).sittings)))
}

pub const final_refusal = "The list is final, so only the host can change it. Ask her."

pub fn plan_of(begins: Str, ends: Str = "21:30") -> Plan {
  Plan { begins: clock(begins), ends: clock(ends) }
}

pub fn preview_of(night: Hosted, plan: Plan) -> Preview {
  match night.host.send(Server.catching_up.preview(night.id, plan)) {
    :fits(shown) => shown
    :refused(why) => fail calls.invalid("Stay until {why.earliest_end}.")
  }
}

pub fn catch_up(night: Hosted, begins: Str, ends: Str = "21:30") {
  plan = plan_of(begins, ends: ends)
  shown = preview_of(night, plan)
  night.host.send(Server.catching_up.confirm(night.id, plan, Seen.of(shown.basis)))
}

// ## Time, and the artist's ticks

pub fn moment_of(clock: Str, date: Str = "2027-03-06") -> Moment {
  time.parse("{date}T{clock}:00Z") else panic("not a moment")
}

pub fn wait_until(clock: Str, date: Str = "2027-03-06") {
  wait(moment_of(clock, date: date) - Clock.now())
}

// The night has to have Naima as its artist.
pub fn tick(night: Hosted, number: Int, is_done: Bool = true) {
  signed_in("Naima").send(Server.order.set_done(night.id, number, is_done))
}

pub fn tick_at(night: Hosted, clock: Str, number: Int) {
  wait_until(clock)
  tick(night, number)
}

// ## Reading the order

pub fn order_of(night: Hosted) -> Order {
  :whole(order, _) = night.host.send(Server.nights.page(night.id)) else panic("she's the host")
  order
}

// Each guest's listed time, name and minutes.
pub fn listed(night: Hosted) -> List<Text> {
  order_of(night).sittings[1..].map(it => "{"{it.span.starts}"[..5]} {it.name} {it.minutes}")
}

// ## Reading a page

// She signs in afresh, and opens the night. `screen` may be "/guests" or "/setup".
pub fn tab_of(night: Hosted, login: Str, screen: Str = "") -> BrowserTab {
  signed_in(login).open_tab("/nights/{night.id}{screen}")
}

// Each row of the table, as its time, name and minutes.
pub fn rows(tab: BrowserTab) -> List<Text> {
  (times, names, minutes) =
    (tab.texts(css(".time")), tab.texts(css(".who")), tab.texts(css(".minutes")))
  List.filled_by(times.size, i => "{times[i]} {names[i]} {minutes[i]}")
}

// The expected time in each row of the order, or "" if it has none.
pub fn expected_times(tab: BrowserTab) -> List<Text> {
  List.filled_by(
    tab.count(css("tbody tr")),
    at => tab.texts(css("tbody tr:nth-child({at + 1}) .expected span")).join(""),
  )
}

pub fn finish_notice(tab: BrowserTab) -> Text { tab.texts(css(".finish")).join("") }

pub fn ticket(tab: BrowserTab) -> List<Text> { tab.texts(css(".ticket dd")) }

pub fn count_in(text: Str, part: Str) -> Int { text.split_text(part).list().size - 1 }
