// A guest's or the artist's way out of a night.
import router
import widgets/dialog
import widgets/toasts
import ../../share/refusals
import ../../src/leaving
import ../../src/nights { NightCard }

pub view LeaveButton(card: NightCard) {
  action ask() {
    skip if running

    loss = match card.own_turn?.if_she_leaves {
      none if card.role is :artist => "You'll no longer be the artist, or see the order."
      none => "You have no turn to lose."
      some(:given_up) => "You'll lose your turn, and its minutes will go to the others."
      some(:stays_in_order) => "Your turn stays in the host's order, but you'll no longer see it."
      some(:stops_her) => return toasts.show(refusals.still_to_sit, kind: :warning, duration: 10s)
    }

    is_sure = await dialog.confirm(
      "Leave this night?",
      detail: "{loss} The night will be gone from your list, and you'd need its current link to come back as a guest.",
      accept: "Leave",
      decline: "Stay",
      is_destructive: true,
    )
    if not is_sure { return }
    await Server.leaving.leave(card.id)
    router.replace("/")
  }

  <div class="row screen-only">
    <button class="ghost small end" on.click={ask()}>
      <span class="muted">"Leave this night"</span>
    </button>
  </div>
}
