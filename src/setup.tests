// What a guest asked for, as the host edits the sizes.
import test_tabs { BrowserTab, css }
import server/scenarios
import ./account { signed_in }
import ./invitations { Hosted }
import ./main { play }
import ./turns { ticket }
import ./under_way { filled_night }

with scenarios

fn setup_tab(night: Hosted) -> BrowserTab { night.host.open_tab("/nights/{night.id}/setup") }

fn ticket_of(night: Hosted, name: Str) -> List<Text> {
  ticket(signed_in(name).open_tab("/nights/{night.id}"))
}

// Full hand is corrected to 25 minutes, and then dropped. Returns the host's tab, at the set-up.
fn drop_full_hand(night: Hosted) -> BrowserTab {
  tab = setup_tab(night)
  tab.type("Minutes for size 4", "25")
  for label in ["Save", "Set-up", "Offer size 4", "Save", "Set-up"] { tab.click(label) }
  tab
}

test "a guest whose size is dropped is told so, and gets it back when it's offered again"
    with test_tabs {
  play(() => {
    night = filled_night()
    tab = drop_full_hand(night)
    expect ticket_of(night, "Amal")[2..]
      == ["Back of the hand", "15 min. You asked for “Full hand”, which is no longer offered."]
    expect not tab.is_checked("Offer size 4")
    expect (tab.value("Name of size 4"), tab.value("Minutes for size 4")) == ("Full hand", "25")

    tab.click("Offer size 4")
    tab.click("Save")
    for name in ["Amal", "Badia"] {
      expect ticket_of(night, name)[2..] == ["Full hand", "25 min, with nothing trimmed."]
    }
  })
}
