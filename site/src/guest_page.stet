// What a guest sees: her turn, and the designs that she can choose from.
import widgets/dialog
import ../../share/designs { DesignSize }
import ../../share/names { isolated }
import ../../src/turns { GuestPage, Offer }
import ./cue_words { BreakNotice, Progress }
import ./hand { Hand }
import ./stage_notice { StageNotice }
import ./ticket { Ticket }

pub view GuestView(id: Text, page: GuestPage) {
  if page.turn is some(turn) and page.stage is :begun and turn.cue is some(cue) {
    <Progress cue={cue}/>
    <BreakNotice until={turn.break_until}/>
  }
  if page.turn is some(turn) { <Ticket turn={turn} turn_count={page.turn_count}/> }
  <StageNotice stage={page.stage}/>
  if page.stage is not :open {
    if page.turn is none and page.stage is not :over {
      <p class="empty">"You don't have a turn. If you'd like one, ask the host to add you."</p>
    }
  } else if page.offers.all(offer => offer.would_get is none) {
    <p class="alert warning">
      "The evening is full, even with everyone at the smallest design. If someone gives up her turn, you can reserve it here."
    </p>
  } else {
    // The picker starts over whenever what's saved changes, as it may from another device.
    <DesignPicker
      key={page.turn?.henna.asked.size}
      id={id}
      offers={page.offers}
      saved={page.turn?.henna.asked.size}
    />
  }
}

// allow(unchecked-edit): the one field is her own choice, and she can see what she's sending.
view DesignPicker(id: Text, offers: List<Offer>, saved: DesignSize?) {
  action give_up() {
    skip if running

    is_sure = await dialog.confirm(
      "Give up your turn?",
      detail: "If you reserve again, you'll be at the end of the list.",
      accept: "Give it up",
      decline: "Keep it",
      is_destructive: true,
    )
    if is_sure { await Server.turns.give_up(id) }
  }

  <form
    class="picker"
    on.submit={
      if saved is none {
        await Server.turns.reserve(id, form)
      } else {
        await Server.turns.ask_for(id, form)
      }
    }
  >
    <hgroup>
      <h2>"What's the largest design you'd like?"</h2>
      <p>
        "If the evening fills up, the longest designs step down a size, latest reservation first, so that everyone gets a turn."
      </p>
    </hgroup>
    <fieldset name="size" class="offers" aria-label="Designs">
      for offer in offers key offer.design.size {
        <OfferCard offer={offer} is_saved={offer.design.size == saved}/>
      }
    </fieldset>
    <div class="row">
      if saved is none {
        <button class="primary">"Reserve my turn"</button>
      } else {
        <button class="primary">"Change my design"</button>
        <button type="button" class="ghost end" on.click={give_up()}>"Give up my turn"</button>
      }
    </div>
  </form>
}

view OfferCard(offer: Offer, is_saved: Bool) {
  <label class="offer">
    <input
      type="radio"
      name="size"
      value={offer.design.size.name}
      aria-label={offer.design.name}
      checked={is_saved}
      required
    />
    <Hand size={offer.design.size}/>
    <span class="about">
      <strong dir="auto">{offer.design.name}</strong>
      <span class="muted">"{offer.design.minutes} min"</span>
      if offer.would_get is some(design) and design != offer.design {
        <small class="warning">"For now you'd get “{isolated(design.name)}”"</small>
      }
    </span>
  </label>
}
