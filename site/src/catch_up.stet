// Where the host catches up: she gives a time, looks at what it would do, and confirms.
import calls { Seen }
import icons { Icon }
import locale
import widgets/dialog
import ../../share/names { isolated }
import ../../share/refusals
import ../../src/catching_up { Plan, Preview }
import ../../src/namesakes { Address }
import ../../src/order { Order }
import ./layout { Field }
import ./who { Name, Who }

pub view CatchUpButton(id: Text, order: Order, addresses: List<Address>) {
  var is_open = false

  if order.catch_up is not none {
    <button on.click={@is_open = true}><Icon name={icons.timer_reset}/>"Catch up"</button>
  }
  if @is_open {
    <CatchUpDialog id={id} order={order} addresses={addresses} on.close={@is_open = false}/>
  }
}

// What she's shown stays as it was when she asked, so that she confirms just what she has read.
data Looked { plan: Plan, preview: Preview, guest: Text }

view CatchUpDialog(id: Text, order: Order, addresses: List<Address>, on.close) {
  var looked: Looked? = none
  var refusal: Text? = none
  live under_way = order.sittings.first_where(sitting => not sitting.is_done)

  fn look(guest: Text, plan: Plan) {
    @refusal = none
    match await Server.catching_up.preview(id, plan) {
      :fits(preview) => @looked = Looked { plan, preview, guest }
      :refused(why) => fail calls.invalid(refusals.needs_later_end(locale.time(why.earliest_end)))
    }
  }

  fn confirm(shown: Looked) {
    // allow(unchecked-edit): no refresh touches the preview that she is reading.
    await Server.catching_up.confirm(id, shown.plan, Seen.of(shown.preview.basis)) catch error {
      @looked = none
      @refusal = error.message
      return
    }

    await on.close()
  }

  <dialog.Dialog aria-label="Catch up with the evening" on.close={on.close()}>
    <div class="stack">
      <h2>"Catch up"</h2>
      if @refusal is some(message) { <p class="alert warning" role="alert">{message}</p> }
      if order.catch_up is some(suggested) and @under_way is some(sitting) {
        guest = Who.of_sitting(sitting, addresses).in_sentence()
        <form
          key={sitting.number}
          hidden={@looked is not none}
          data-never-store=""
          on.submit={await look(guest, form)}
        >
          <p>
            "When did {guest} begin, or when will she? She keeps her design, and those after her share the time that's left. For a break, give the time that it ends."
          </p>
          <Field label="She begins at" name="begins" type="time" value={suggested.begins} required/>
          <Field
            label="The artist stays until"
            name="ends"
            type="time"
            value={suggested.ends}
            required
          />
          <footer>
            <button class="primary">"See what changes"</button>
            <button type="button" on.click={on.close()}>"Cancel"</button>
          </footer>
        </form>
      } else if @looked is none {
        <p>"No guest is under way now, so there's nothing to catch up."</p>
        <button class="end" on.click={on.close()}>"Close"</button>
      }
      if @looked is some(shown) {
        <Changes shown={shown} addresses={addresses}/>
        // Confirm is at the far end, where a second press on "See what changes" can't land on it.
        <div class="row">
          <button autofocus on.click={@looked = none}>"Change the times"</button>
          <button class="ghost" on.click={on.close()}>"Leave it as it is"</button>
          <button class="primary end" on.click={await confirm(shown)}>"Confirm"</button>
        </div>
      }
    </div>
  </dialog.Dialog>
}

view Changes(shown: Looked, addresses: List<Address>) {
  Preview { begins, lost_minutes, resized, finish, .. } = shown.preview

  <div class="changes stack" role="status">
    <p>
      "{shown.guest} will be listed at {locale.time(begins)}, with "
      if lost_minutes == 0 { "no minutes" } else { {lost_minutes.with_noun("minute", "minutes")} }
      " lost."
    </p>
    if resized.is_empty() {
      <p>"No size changes."</p>
    } else {
      <ul aria-label="Sizes that would change">
        for change in resized {
          <li>
            <Name who={Who.of_resized(change, addresses)} class="name"/>
            <span class="change">
              <strong>"Gets “{isolated(change.to.name)}”"</strong>
              ", in place of “{isolated(change.from.name)}”"
            </span>
          </li>
        }
      </ul>
    }
    <p>
      "The last sitting will finish at {locale.time(finish)}, and the artist stays until {locale.time(shown.plan.ends)}."
    </p>
  </div>
}
