// Nobody is called to the chair until the time that the host gave.
import test_tabs { BrowserTab, css }
import server/scenarios { becomes_true, kill, start, wait }
import ./evening { evening_of }
import ./hosting
import ./main { play }
import ./order
import ./sample_nights { amal, badia, bride, dounia, night_of_four, night_of_three }
import ./scenes {
  Hosted, catch_up, edit_setup, guest_id, listed, order_of, tab_of, tick, tick_at, ticket,
  wait_until,
}

with scenarios

fn is_called(tab: BrowserTab) -> Bool {
  tab.is_visible("It's your turn. The artist is ready for you.") or tab.is_visible("Sitting now")
}

fn notice(tab: BrowserTab) -> Text { tab.texts(css(".break")).join("") }

fn tabs_of_those_told(night: Hosted) -> List<BrowserTab> {
  ["Badia", "Naima", "Hind"].map(name => tab_of(night, name))
}

fn expect_break(tabs: [BrowserTab], until: Str) {
  for tab in tabs {
    expect not is_called(tab) and notice(tab) == "The break ends at {until}."
  }
}

fn expect_call(tabs: [BrowserTab]) {
  expect becomes_true(5s, () => tabs.all(tab => is_called(tab) and notice(tab) == ""))
}

// It's 8:11, Badia is next at 8:30, and the artist has stopped until 8:25.
fn night_with_an_early_break() -> Hosted {
  night = night_of_four()
  tick_at(night, "19:45", bride)
  tick_at(night, "20:10", amal)
  before = listed(night)
  catch_up(night, "20:25")
  expect listed(night) == before
  wait_until("20:11")
  night
}

test "a break that loses no minutes lasts until its end, even through a restart" with test_tabs {
  play(() => {
    night = night_with_an_early_break()
    if each(false, true) {
      kill()
      start([])
    }

    tabs = tabs_of_those_told(night)
    expect_break(tabs, "8:25 PM")
    wait_until("20:24")
    wait(55s)
    expect_break(tabs, "8:25 PM")
    wait_until("20:25")
    expect_call(tabs)
  })
}

test "catching up again ends the break" with test_tabs {
  play(() => {
    night = night_with_an_early_break()
    wait_until("20:15")
    tabs = tabs_of_those_told(night)
    expect_break(tabs, "8:25 PM")
    catch_up(night, "20:15")
    expect_call(tabs)
  })
}

test "a break that's entered just before a tick holds for the next guest" with test_tabs {
  play(() => {
    night = night_of_four(ends: "22:30")
    tick_at(night, "20:00", bride)
    wait_until("20:30")
    catch_up(night, "21:00", ends: "22:30")
    tick_at(night, "20:31", amal)
    expect listed(night)[1] == "21:30 Badia 30"
    tabs = tabs_of_those_told(night)
    expect_break(tabs, "9:00 PM")
    wait_until("20:59")
    wait(55s)
    expect_break(tabs, "9:00 PM")
    wait_until("21:00")
    expect_call(tabs)
  })
}

test "moving the start clears the break and no size, and a later end clears nothing"
    with test_tabs {
  play(() => {
    night = night_with_an_early_break()
    (before, is_moved) = (order_of(night).sittings.map(it => it.henna), each(false, true))
    evening = evening_of("2027-03-06", if is_moved { "19:05" } else { "19:00" }, "21:35")
    edit_setup(night, (edit setup) => setup.evening = evening)
    expect order_of(night).sittings.map(it => it.henna) == before
    tabs = tabs_of_those_told(night)
    if is_moved { expect_call(tabs) } else { expect_break(tabs, "8:25 PM") }
  })
}

test "she isn't told to start before the break ends, if the lost minutes come to end sooner"
    with test_tabs {
  play(() => {
    night = night_with_an_early_break()
    catch_up(night, "20:40")
    for step in [Meanwhile.take_back(1), :limit(1), :tick(1)] { attempt(night, step) }
    expect listed(night)[1].starts_with("20:20 Badia")
    expect tab_of(night, "Badia").texts(css(".progress, .break"))
      == ["You're first after the break.", "The break ends at 8:40 PM."]
  })
}

// The lines at the top of a guest's page, or those that say who is in the chair.
fn told(night: Hosted, name: Str) -> List<Text> {
  tab_of(night, name).texts(css(".progress, .break, .now :is(.eyebrow, h2)"))
}

test "if the bride's tick is taken back during a break, it's she who comes after it"
    with test_tabs {
  play(() => {
    (night, ends) = (night_of_three(ends: "22:00"), "The break ends at 8:20 PM.")
    tick_at(night, "20:00", bride)
    wait_until("20:05")
    catch_up(night, "20:20", ends: "22:00")
    expect told(night, "Amal") == ["You start at 8:20 PM.", ends]
    expect told(night, "Badia") == ["You're next."]
    expect told(night, "Dounia") == ["There are 2 sittings before yours."]
    expect told(night, "Naima") == [ends, "Starting at 8:20 PM", "Amal"]

    tick(night, bride, is_done: false)
    expect told(night, "Naima") == [ends, "After the break", "Salma"]
    expect told(night, "Amal") == [] and ticket(tab_of(night, "Amal"))[0] == "8:20 PM"
  })
}

test "a break outlasts the last sitting, and holds for a latecomer who is listed after its end"
    with test_tabs {
  play(() => {
    (night, ends) = (night_of_three(ends: "22:00"), "The break ends at 9:25 PM.")
    for (at, number) in [("20:00", bride), ("20:30", amal), ("20:50", badia)] {
      tick_at(night, at, number)
    }

    wait_until("21:10")
    catch_up(night, "21:25", ends: "22:30")
    tick_at(night, "21:11", dounia)
    expect told(night, "Naima") == [ends, "Everyone has had her turn"]

    night.host.send(Server.hosting.add_joined(night.id, guest_id(night, "Fatima"), :large))
    expect listed(night)[3] == "21:55 Fatima 30"
    expect told(night, "Fatima") == ["You're first after the break.", ends]
    expect told(night, "Naima") == [ends, "After the break", "Fatima"]
    wait_until("21:25")
    expect told(night, "Fatima") == ["It's your turn. The artist is ready for you."]
    expect told(night, "Naima") == ["Sitting now", "Fatima"]
  })
}

// ## Whatever happens meanwhile

type Guest = Int where 1 <= it <= 4
type Fives = Int where 0 <= it <= 6

type Meanwhile =
  | tick(Guest)
  | take_back(Guest)
  | take_back_brides
  | remove(Guest)
  | move_last(Guest)
  | limit(Guest)
  | add_by_name

type Meanwhiles = List<Meanwhile> where it.size <= 4

// Some of these are refused, which changes nothing.
fn attempt(night: Hosted, step: Meanwhile) {
  Hosted { host, id } = night
  _ = host.post_call(match step {
    :tick(guest) => Server.order.set_done(id, guest, true)
    :take_back(guest) => Server.order.set_done(id, guest, false, agreed: :resizes)
    :take_back_brides => Server.order.set_done(id, bride, false, agreed: :resizes)
    :remove(guest) => Server.hosting.remove_turn(id, guest)
    :move_last(guest) => Server.hosting.move_turn(id, guest, none, agreed: :resizes)
    :limit(guest) => Server.hosting.set_size(id, guest, :small)
    :add_by_name => Server.hosting.add_by_name(id, "Zhor", :large)
  })
}

test "during any break nobody is called, and just those who should be are told its end" (
  has_amal_sat: Bool,
  fives: Fives,
  steps: Meanwhiles,
) with test_tabs {
  set_time_limit(3m)
  play(() => {
    night = night_of_four(ends: "22:30")
    tick_at(night, "19:45", bride)
    if has_amal_sat { tick_at(night, "19:50", amal) }
    wait_until("19:55")
    minute = (9 * fives).zero_pad(2)
    catch_up(night, "20:{minute}", ends: "22:30")
    for step in steps { attempt(night, step) }

    wait(5m + 9m * fives - 30s)
    under_way = order_of(night).sittings.first_where(sitting => not sitting.is_done)?.name
    for name in ["Hind", "Naima", "Amal", "Badia", "Dounia", "Fatima"] {
      tab = tab_of(night, name)
      is_told = name is "Hind" | "Naima" or name == under_way
      expect not is_called(tab)
      expect notice(tab) == if is_told { "The break ends at 8:{minute} PM." } else { "" }
    }
  })
}
