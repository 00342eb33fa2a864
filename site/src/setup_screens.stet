// Where a host sets up a night, and where she edits or deletes it.
import drafts
import editing { Draft }
import locale
import router
import widgets/dialog
import ../../share/names { isolated }
import ../../share/size_choices
import ../../src/nights
import ../../src/setup { Setup }
import ./layout { Shell }
import ./night_layout { NightLayout }
import ./setup_fields { Loss, SetupFields }

view NewNightScreen() at "/new" in Shell {
  var draft = Draft<Setup>.blank().preset((edit setup) => {
    setup.evening.zone_name.set(locale.zone_name() else "Africa/Casablanca")
    setup.bride_minutes.set(90)
    setup.sizes.set(size_choices.suggested)
  })

  <title>"Host a night"</title>
  <form
    class="setup"
    edits={edit @draft}
    key={1}
    on.submit={
      id = await Server.nights.create(form)
      form.reset()
      router.push("/nights/{id}/guests")
    }
  >
    <h1>"Host a henna night"</h1>
    <drafts.Autosave name="new night"/>
    <SetupFields setup={edit @draft}/>
    <footer>
      <button class="primary">"Create the night"</button>
      <button
        type="button"
        on.click={
          form.reset()
          router.push("/")
        }
      >
        "Cancel"
      </button>
    </footer>
  </form>
}

view EditNightScreen(id: Text) at "/nights/{id}/setup" in NightLayout {
  live saved = await Server.nights.setup_of(id)
  live page = await Server.nights.page(id)
  live loss = match @page {
    :whole(order, _) =>
      order.lost.map(lost => Loss { evening: @saved.evening, minutes: lost.minutes })
    :own(_) => none
  }

  var draft = Draft.of(@saved)

  action delete() {
    skip if running

    is_sure = await dialog.confirm(
      "Delete {isolated(@saved.party.bride)}'s henna night?",
      detail: "Everyone loses her turn, and this can't be undone.",
      accept: "Delete",
      is_destructive: true,
    )
    if not is_sure { return }
    await Server.nights.delete(id)
    router.push("/")
  }

  <form
    class="setup"
    edits={edit @draft}
    key={id}
    on.submit={
      await Server.nights.update(id, form)
      router.push("/nights/{id}")
    }
  >
    <drafts.Autosave name="set-up"/>
    <SetupFields setup={edit @draft} loss={@loss}/>
    <footer>
      <button class="primary">"Save"</button>
      <button
        type="button"
        on.click={
          form.reset()
          router.push("/nights/{id}")
        }
      >
        "Cancel"
      </button>
      <button type="button" class="ghost danger end" on.click={delete()}>"Delete the night"</button>
    </footer>
  </form>
}
