// The fields that the forms for a new night and a saved one share.
import editing { Draft }
import locale
import widgets/combobox
import ../../share/names { isolated }
import ../../share/size_choices { SizeChoice }
import ../../src/evening { Evening }
import ../../src/night { Party }
import ../../src/nights
import ../../src/setup { Setup }
import ./hand { Hand }
import ./layout { Field }

// The minutes that a saved evening has lost.
pub data Loss { evening: Evening, minutes: Int }

pub view SetupFields(edit setup: Draft<Setup>, loss: Loss? = none) {
  <PartyFields party={edit @setup.party}/>
  <EveningFields evening={edit @setup.evening}/>
  <div class="card stack">
    <hgroup>
      <h2>"The bride's sitting"</h2>
      <p>"She sits first. Once a guest has reserved, this can grow but can't be shortened."</p>
    </hgroup>
    <div class="bride-minutes">
      <Field
        label="Minutes for the bride"
        type="number"
        value={edit @setup.bride_minutes}
        required
      />
    </div>
  </div>
  <div class="card stack">
    <hgroup>
      <h2>"Designs for the guests"</h2>
      <p>"Tick the sizes to offer, and ask the artist how long each takes her."</p>
    </hgroup>
    <fieldset name="sizes" class="size-rows" aria-label="Sizes">
      for i, choice in @setup.sizes { <SizeRow choice={edit @setup.sizes[i]} number={i + 1}/> }
    </fieldset>
    if room_for_guests(@setup, loss) is some(summary) {
      <p class="alert success" role="status">{summary}</p>
    }
  </div>
}

// Says how many guests the evening could take, once enough has been entered.
fn room_for_guests(setup: Draft<Setup>, loss: Loss?) -> Text? {
  evening = try setup.evening.value()
  minutes = (try artist_minutes(evening)) - (try setup.bride_minutes.value())
  designs = size_choices.offered(try setup.sizes.value())
  (smallest, largest) = (try designs.first(), try designs.last())
  if minutes < 0 {
    return "The bride's sitting is longer than the artist's time."
  }

  lost = if loss is some(saved) and start_of(saved.evening) == start_of(evening) {
    saved.minutes
  } else {
    0
  }

  if lost > minutes {
    return "The bride's sitting and the lost minutes are longer than the artist's time."
  }

  room = minutes - lost
  at_most = (room / smallest.minutes).with_noun("guest", "guests")
  note = if lost > 0 {
    " That allows for the {lost} min lost, which moving the start would clear."
  } else {
    ""
  }

  if designs.size == 1 { return "There's room for {at_most}.{note}" }
  "There's room for {at_most} with “{isolated(smallest.name)}”, or {room / largest.minutes} with “{isolated(largest.name)}”.{note}"
}

fn start_of(evening: Evening) -> Moment? {
  locale.moment_at(evening.date, evening.starts, evening.zone_name)
}

// This is only for the summary. The server works out the minutes that are saved.
fn artist_minutes(evening: Evening) -> Int? {
  last_day = try evening.date.plus_days(if evening.ends > evening.starts { 0 } else { 1 })
  start = try start_of(evening)
  end = try locale.moment_at(last_day, evening.ends, evening.zone_name)
  (end - start).ms() / 60_000
}

view SizeRow(edit choice: Draft<SizeChoice>, number: Int) {
  live is_offered = @choice.is_offered.value() == true

  <div class="size-row" class.not-offered={not @is_offered}>
    <input type="checkbox" aria-label="Offer size {number}" checked={edit @choice.is_offered}/>
    if @choice.size.value() is some(size) { <Hand size={size}/> }
    <div>
      <input aria-label="Name of size {number}" value={edit @choice.name} required dir="auto"/>
    </div>
    <div>
      <span class="input">
        <input
          aria-label="Minutes for size {number}"
          inputmode="numeric"
          value={edit @choice.minutes}
          required
        />
        <span class="muted">"min"</span>
      </span>
    </div>
  </div>
}

view PartyFields(edit party: Draft<Party>) {
  <div class="card stack">
    <h2>"The celebration"</h2>
    <Field label="The bride's name" value={edit @party.bride} required dir="auto"/>
    <Field label="Where" value={edit @party.place} dir="auto"/>
    <div>
      <label>
        "A note for your guests" <textarea value={edit @party.note} dir="auto"></textarea>
      </label>
    </div>
  </div>
}

view EveningFields(edit evening: Draft<Evening>) {
  <div class="card stack">
    <h2>"The artist's time"</h2>
    <div class="fields">
      <Field label="Date" type="date" value={edit @evening.date} required/>
      <Field label="From" type="time" value={edit @evening.starts} required/>
      <Field label="Until" type="time" value={edit @evening.ends} required/>
    </div>
    <ZoneField name={edit @evening.zone_name}/>
  </div>
}

view ZoneField(edit name: Draft<Text>) {
  var words = ""
  live found = Server.nights.zones_matching(@words)

  <div>
    <label>
      "Time zone of the party"
      <combobox.SelectField
        value={edit @name}
        saved={zone_option(@name.text())}
        options={@found.map(names => names.map(zone_option))}
        no_options="Try a large city nearby."
        on.search={@words = value}
        required
      />
    </label>
  </div>
}

fn zone_option(name: Text) -> combobox.Option {
  combobox.Option { value: name, label: name.replace("_", " ") }
}
