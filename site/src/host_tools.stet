// The host's ways to change the list.
import icons { Icon }
import locale
import extra/sortable { Sortable }
import widgets/dialog
import widgets/menus
import ../../share/designs { Design, DesignSize }
import ../../share/names { isolated }
import ../../src/guests
import ../../src/hosting
import ../../src/namesakes { Address }
import ../../src/order { Order, Sitting }
import ../../src/terms { Allotment }
import ./asking_first { Question }
import ./expected { Expected }
import ./layout { Field }
import ./who { Name, Who }

pub view HostButtons(id: Text, order: Order, addresses: List<Address>) {
  var is_adding = false
  var is_reordering = false
  live guests = order.sittings.filter(sitting => sitting.henna is not none)

  if @guests.size > 1 {
    <button class="ghost" on.click={@is_reordering = true}>
      <Icon name={icons.arrow_up_down}/>"Reorder"
    </button>
  }
  <button on.click={@is_adding = true}><Icon name={icons.plus}/>"Add a guest"</button>
  if @is_adding {
    <AddDialog id={id} order={order} addresses={addresses} on.close={@is_adding = false}/>
  }
  if @is_reordering {
    <ReorderDialog id={id} saved={@guests} addresses={addresses} on.close={@is_reordering = false}/>
  }
}

view AddDialog(id: Text, order: Order, addresses: List<Address>, on.close) {
  var chosen_id = ""
  live joined = Server.guests.list(id)
  live latecomers = (@joined?.guests else []).filter(guest => {
    order.stage is not :open and not guest.is_artist and not guest.has_turn
  })

  live chosen = @latecomers.first_where(guest => guest.id == @chosen_id)

  <dialog.Dialog aria-label="Add a guest" on.close={on.close()}>
    <form
      on.submit={
        if @chosen is some(guest) {
          await Server.hosting.add_joined(id, guest.id, form)
        } else {
          await Server.hosting.add_by_name(id, form)
        }

        form.reset()
        on.close()
      }
    >
      <hgroup>
        <h2>"Add a guest"</h2>
        <p>
          if @latecomers.is_empty() {
            "She needs no account. "
          } else {
            "If she has joined, choose her below, so that she sees her turn. "
          }
          "She counts as the latest reservation, and others' designs may step down to make room."
        </p>
      </hgroup>
      if not @latecomers.is_empty() {
        <label>
          "Who"
          <select value={@chosen?.id else ""} on.change={@chosen_id = value}>
            <option value="">"Someone else, by name"</option>
            <optgroup label="Joined, with no turn">
              for guest in @latecomers {
                <option value={guest.id}>{Who.of_guest(guest, addresses).in_sentence()}</option>
              }
            </optgroup>
          </select>
        </label>
      }
      if @chosen is none {
        <Field label="Her name" name="name" required autofocus autocomplete="off" dir="auto"/>
      }
      <label>
        "The largest design she'd like"
        <select name="size">
          for design in order.designs {
            <option value={design.size.name}>
              "{isolated(design.name)}, {design.minutes} min"
            </option>
          }
        </select>
      </label>
      <footer>
        <button class="primary">"Add her"</button>
        <button type="button" on.click={on.close()}>"Cancel"</button>
      </footer>
    </form>
  </dialog.Dialog>
}

// This isn't the dialog's own, so that the host is still asked if she has closed that meanwhile.
action move_turn(id: Text, number: Int, before: Int?) {
  overlap if running

  await asking_first.send(
    agreed => await Server.hosting.move_turn(id, number, before, agreed: agreed),
    _ => Question {
      title: "Change the order, and the sizes?",
      detail: "The first guest who isn't ticked off would have to wait, so the sizes will be worked out again, hers included. Moving her back won't undo that.",
      accept: "Move and resize",
      decline: "Keep the order",
    },
  )
}

view ReorderDialog(id: Text, saved: List<Sitting>, addresses: List<Address>, on.close) {
  // A move shows at once, and goes back if it isn't saved. One that resizes waits for the server.
  live moves = Server.hosting.move_turn.pending.filter(call => call.args.agreed is none)
  live shown = with_moves(saved, @moves.map(call => (call.args.number, call.args.before)))

  <dialog.Dialog aria-label="Change the order" on.close={on.close()}>
    <div class="stack">
      <hgroup>
        <h2>"Change the order"</h2>
        <p>
          "Drag a guest to her new place. The bride stays first, and you'll be asked before any design changes."
        </p>
      </hgroup>
      <Sortable
        items={@shown}
        id={sitting => sitting.number}
        name={sitting => Who.of_sitting(sitting, addresses).in_label()}
        label="Guests, in order"
        on.move={move_turn(id, value.id, value.before)}
      >
        view row(sitting) {
          <span><Name who={Who.of_sitting(sitting, addresses)}/></span>
          <span class="muted end starts">
            {locale.time(sitting.span.starts)}<Expected at={sitting.expected}/>
          </span>
        }
      </Sortable>
      <button class="primary end" on.click={on.close()}>"Done"</button>
    </div>
  </dialog.Dialog>
}

fn with_moves(take sittings: List<Sitting>, moves: [(Int, Int?)]) -> List<Sitting> {
  for (number, before) in moves {
    from = sittings.find_where(sitting => sitting.number == number) else continue
    moved = sittings.remove(from)
    sittings.insert(
      sittings.find_where(sitting => sitting.number == before) else sittings.size,
      moved,
    )
  }

  sittings
}

pub view TurnMenu(id: Text, sitting: Sitting, who: Who, henna: Allotment, designs: List<Design>) {
  live choices =
    designs.filter(design => sitting.is_by_name or design.size.rank() <= henna.asked.size.rank())

  action choose(size: DesignSize) {
    overlap if running

    await asking_first.send(
      agreed => await Server.hosting.set_size(id, sitting.number, size, agreed: agreed),
      warning => {
        gets = try designs.first_where(design => warning == :shrinks_to(design.size))
        Question {
          title: "{who.in_sentence()} would get only “{isolated(gets.name)}”. Go ahead?",
          detail: "Her sitting is under way. Choosing her size works out all the sizes again, and there would be time for less than she has now, and less than you chose.",
          accept: "Make it smaller",
          decline: "Keep her design",
        }
      },
    )
  }

  action take_off() {
    skip if running

    is_sure = await dialog.confirm(
      "Take {who.in_sentence()} off the list?",
      detail: "Those after her will sit earlier, and some designs may grow back.",
      accept: "Take her off",
      is_destructive: true,
    )
    if is_sure { await Server.hosting.remove_turn(id, sitting.number) }
  }

  <menus.Menu class="ghost icon screen-only" aria-label="Change {who.in_label()}'s turn">
    view label() { <Icon name={icons.ellipsis}/> }
    <div role="group" aria-label="Her largest size">
      <small class="menu-heading muted" aria-hidden="true">"Her largest size"</small>
      for design in @choices {
        <menus.RadioItem checked={design == henna.allowed} on.click={choose(design.size)}>
          <bdi>{design.name}</bdi>
        </menus.RadioItem>
      }
    </div>
    <hr/>
    <menus.MenuItem class="danger" on.click={take_off()}>"Take off the list"</menus.MenuItem>
  </menus.Menu>
}
