// Catching up, on the host's page.
import test_tabs { BrowserTab, css }
import server/scenarios { becomes_true, wait }
import ./main { play }
import ./sample_nights { amal, bride, four_caught_up, late_night, night_of_four }
import ./scenes { listed, order_of, tab_of, tick, tick_at, wait_until }

with scenarios

fn changes(tab: BrowserTab) -> List<Text> { tab.texts(css(".changes :is(p, bdi, strong)")) }

fn look(tab: BrowserTab) {
  tab.click("Catch up")
  tab.click("See what changes")
}

test "the host is offered the latest tick, sees what would change, and may decline" with test_tabs {
  play(() => {
    night = late_night()
    (before, tab) = (order_of(night), tab_of(night, "Hind"))
    tab.click("Catch up")
    expect (tab.value("She begins at"), tab.value("The artist stays until")) == ("20:20", "21:30")
    tab.click("See what changes")
    expect changes(tab) == [
      "Amal will be listed at 8:20 PM, with 20 minutes lost.",
      "Badia",
      "Gets “Back of the hand”",
      "Fatima",
      "Gets “Small motif”",
      "The last sitting will finish at 9:30 PM, and the artist stays until 9:30 PM.",
    ]
    expect tab.is_focused("Change the times")
    tab.click("Leave it as it is")
    expect order_of(night) == before

    look(tab)
    tab.set_network(each(:ok, :lost_reply(1)), only: "/_calls/catching_up/confirm")
    tab.click("Confirm")
    expect becomes_true(30s, () => tab.count(css("dialog[open]")) == 0)
    expect listed(night) == four_caught_up and tab.count(css(".expected")) == 0
  })
}

test "only the host has the button, and only while a guest is under way" with test_tabs {
  play(() => {
    night = night_of_four()
    wait_until("20:25")
    tab = tab_of(night, "Hind")
    expect not tab.is_visible("Catch up")
    tick(night, bride)
    expect becomes_true(5s, () => tab.is_visible("Catch up"))
    expect not tab_of(night, each("Naima", "Amal")).is_visible("Catch up")

    tab.click("Catch up")
    tab.type("She begins at", "19:45")
    tab.click("See what changes")
    expect changes(tab)[..2]
      == ["Amal will be listed at 8:00 PM, with no minutes lost.", "No size changes."]
    tab.click("Change the times")
    expect tab.value("She begins at") == "19:45" and not tab.is_visible("Confirm")
  })
}

test "the host is told how late the artist would have to stay, and sets that end" with test_tabs {
  play(() => {
    night = night_of_four()
    tick_at(night, "20:35", bride)
    tab = tab_of(night, "Hind")
    look(tab)
    expect tab.has_text(css("dialog"), "The artist would have to stay until 9:35 PM.")
    tab.type("The artist stays until", "09:35")
    tab.click("See what changes")
    expect tab.has_text(css("dialog"), "The artist can stay for up to 12 hours.")

    tab.type("The artist stays until", "21:35")
    tab.click("See what changes")
    tab.click("Confirm")
    expect listed(night)
      == ["20:35 Amal 30", "21:05 Badia 10", "21:15 Dounia 10", "21:25 Fatima 10"]
    expect tab.is_visible("7:00 PM to 9:35 PM")
  })
}

test "if the list changes while she's looking, the host is asked to look again" with test_tabs {
  play(() => {
    night = late_night()
    wait_until("20:40")
    tab = tab_of(night, "Hind")
    look(tab)
    tick(night, amal)
    wait(each(0s, 5s))
    before = order_of(night)
    tab.click("Confirm")
    expect tab.is_visible("The list has just changed. Look again before you catch up.")
    expect order_of(night) == before and not tab.is_visible("Confirm")

    expect becomes_true(5s, () => tab.value("She begins at") == "20:40")
    tab.click("See what changes")
    expect changes(tab)[0] == "Badia will be listed at 8:40 PM, with 10 minutes lost."
  })
}

test "nothing that the host presses on a late evening breaks her page, and it fits a phone"
    with test_tabs {
  set_time_limit(3m)
  play(() => {
    tab = tab_of(late_night(), "Hind")
    tab.resize(360, 740)
    expect not tab.overflows_horizontally(css("html"))
    look(tab)
    expect not tab.overflows_horizontally(css("dialog"))
    tab.run_random_steps(40)
  })
}
