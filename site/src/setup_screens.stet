// Where a host sets up a night.
import editing { Draft }
import locale
import router
import widgets/combobox
import ../../src/evening { Evening }
import ../../src/night { Party }
import ../../src/nights { Setup }
import ./layout { Field, Shell }

view NewNightScreen() at "/new" in Shell {
  var draft = Draft<Setup>.blank().preset((edit setup) => {
    setup.evening.zone_name.set(locale.zone_name() else "Africa/Casablanca")
  })

  <title>"Host a night"</title>
  <h1>"Host a henna night"</h1>
  <form
    class="setup"
    edits={edit @draft}
    key={1}
    on.submit={
      _ = await Server.nights.create(form)
      form.reset()
      router.push("/")
    }
  >
    <PartyFields party={edit @draft.party}/>
    <EveningFields evening={edit @draft.evening}/>
    <footer><button class="primary">"Create the night"</button></footer>
  </form>
}

view PartyFields(edit party: Draft<Party>) {
  <section class="card stack">
    <h2>"The celebration"</h2>
    <div class="fields">
      <Field label="The bride's name" value={edit @party.bride} required dir="auto"/>
      <Field label="Where" value={edit @party.place} dir="auto"/>
    </div>
    <div>
      <label>
        "A note for your guests" <textarea value={edit @party.note} dir="auto"></textarea>
      </label>
    </div>
  </section>
}

view EveningFields(edit evening: Draft<Evening>) {
  <section class="card stack">
    <h2>"The artist's time"</h2>
    <div class="fields">
      <Field label="Date" type="date" value={edit @evening.date} required/>
      <Field label="From" type="time" value={edit @evening.starts} required/>
      <Field label="Until" type="time" value={edit @evening.ends} required/>
    </div>
    <ZoneField name={edit @evening.zone_name}/>
  </section>
}

view ZoneField(edit name: Draft<Text>) {
  var words = ""
  live found = Server.nights.zones_matching(@words)

  <div>
    <label>
      "Time zone of the party"
      <combobox.SelectField
        value={edit @name}
        saved={zone_option(@name.text())}
        options={@found.map(names => names.map(zone_option))}
        no_options="Try a large city nearby."
        on.search={@words = value}
        required
      />
    </label>
  </div>
}

fn zone_option(name: Text) -> combobox.Option {
  combobox.Option { value: name, label: name.replace("_", " ") }
}
