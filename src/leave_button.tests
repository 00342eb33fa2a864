import test_tabs { BrowserTab, css }
import server/scenarios { becomes_true, wait }
import ../share/refusals
import ./account { signed_in }
import ./main { play }
import ./sample_nights { amal, night_of_three, three_as_reserved }
import ./scenes { Hosted, finalize, listed, order_of, tab_of, ticket, wait_until, who_has_joined }
import ./turns

with scenarios

const not_hers = "That night has been deleted, or you aren't on its guest list."

fn expect_warning(tab: BrowserTab, loss: Str) {
  tab.click("Leave this night")
  expect tab.is_visible(
    "{loss} The night will be gone from your list, and you'd need its current link to come back as a guest."
  )
}

fn is_on_empty_list(tab: BrowserTab) -> Bool {
  tab.address() == "/"
    and tab.is_visible("Your henna nights")
    and tab.count(css(".night-cards")) == 0
}

test "a guest with no turn declines, and then leaves" with test_tabs {
  play(() => {
    night = night_of_three()
    (code, tab) = (night.code(), tab_of(night, "Fatima"))
    expect_warning(tab, "You have no turn to lose.")
    tab.click("Stay")
    expect who_has_joined(night).has("Fatima") and tab.is_visible("Reserve my turn")

    tab.click("Leave this night")
    tab.click("Leave")
    expect is_on_empty_list(tab)
    expect who_has_joined(night) == ["Naima", "Amal", "Badia", "Dounia"]
    expect night.code() == code and listed(night) == three_as_reserved
  })
}

test "a guest is told that she'd lose her turn, and is then on nobody's screen" with test_tabs {
  play(() => {
    night = night_of_three()
    watching = [tab_of(night, "Hind"), tab_of(night, "Naima"), tab_of(night, "Hind")]
    watching[2].click("Guests")
    expect watching.all(tab => tab.screen().contains("Amal"))

    tab = tab_of(night, "Amal")
    expect_warning(tab, "You'll lose your turn, and its minutes will go to the others.")
    tab.click("Leave")
    expect listed(night) == ["20:00 Badia 30", "20:30 Dounia 30"]
    expect becomes_true(5s, () => not watching.any(other => other.screen().contains("Amal")))
  })
}

test "the artist is told that she'd lose the order" with test_tabs {
  play(() => {
    night = night_of_three()
    tab = tab_of(night, "Naima")
    expect_warning(tab, "You'll no longer be the artist, or see the order.")
    tab.click("Leave")
    expect is_on_empty_list(tab) and listed(night) == three_as_reserved
  })
}

test "the host has no such button, and nobody's is printed" with test_tabs {
  set_time_limit(2m)
  play(() => {
    name = each("Hind", "Naima", "Amal")
    tab = tab_of(night_of_three(), name)
    expect tab.is_visible("Leave this night") == (name != "Hind")
    tab.set_printing(true)
    expect tab.screen().contains("8:00") and not tab.screen().contains("Leave")
  })
}

test "when she leaves on her phone, her laptop loses the night too" with test_tabs {
  play(() => {
    night = night_of_three()
    on_laptop = signed_in("Badia")
    (laptop, phone) = (on_laptop.open_tab("/nights/{night.id}"), tab_of(night, "Badia"))
    phone.click("Leave this night")
    phone.click("Leave")
    expect listed(night) == ["20:00 Amal 30", "20:30 Dounia 30"]
    expect becomes_true(5s, () => laptop.is_visible(not_hers))
    expect not laptop.screen().contains("Salma")
    expect on_laptop.send(Server.turns.reserve(night.id, :small)) fails e
      and (e.kind, e.message) == (:not_found, not_hers)
  })
}

test "a night that's past goes from her past nights, and its order stays" with test_tabs {
  play(() => {
    night = night_of_three()
    wait_until("19:00", date: "2027-04-06")
    (name, loss) = each(
      ("Fatima", "You have no turn to lose."),
      ("Amal", "Your turn stays in the host's order, but you'll no longer see it."),
    )
    signed_in_again = Hosted { ..night, host: signed_in("Hind") }
    var expected = order_of(signed_in_again)
    expected.sittings[amal].has_left = name == "Amal"
    tab = signed_in(name).open_tab("/")
    expect tab.is_visible("Past nights")
    tab.click(css(".night-cards a"))
    expect_warning(tab, loss)
    tab.click("Leave")
    expect is_on_empty_list(tab) and order_of(signed_in_again) == expected
  })
}

test "a guest who is still to sit on a final list is told why she can't leave" with test_tabs {
  play(() => {
    night = night_of_three()
    is_already_final = each(true, false)
    if is_already_final { finalize(night) }
    tab = tab_of(night, "Amal")
    tab.click("Leave this night")
    if not is_already_final {
      finalize(night)
      tab.click("Leave")
    }

    expect tab.screen().contains(refusals.still_to_sit) and tab.count(css("dialog")) == 0
    expect ticket(tab)[0] == "8:00 PM" and listed(night) == three_as_reserved
  })
}

test "she ends up on her own list, whatever the network does" with test_tabs {
  play(() => {
    night = night_of_three()
    tab = tab_of(night, "Amal")
    tab.click("Leave this night")
    tab.set_network(each(:lost_request(1), :lost_reply(1), :lost_reply(3), :repeat(5s)))
    tab.click("Leave")
    wait(45s)
    expect is_on_empty_list(tab) and not tab.screen().contains(not_hers)
    expect listed(night) == ["20:00 Badia 30", "20:30 Dounia 30"]
  })
}
