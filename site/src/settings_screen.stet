// The facility's name, time zone, and periods for discussion and voting.
import editing { Draft }
import text_search
import widgets/combobox
import widgets/toasts
import ../../src/setup
import ./layout { Field, Hinted, Shell }

view SettingsScreen() at "/settings" in Shell {
  live zones = await Server.setup.time_zones()
  live settings = await Server.setup.settings()
  var draft = Draft.of(@settings)

  <title>"Settings"</title>
  <h1>"Settings"</h1>
  <form
    class="card short-form"
    edits={edit @draft}
    key={1}
    on.submit={
      await Server.setup.save(form)
      toasts.show("The settings have been saved.", kind: :success)
    }
  >
    <Field label="Facility name" value={edit @draft.name} required/>
    <Hinted hint="Seats change hands, and voting closes, at midnight here.">
      <ZonePicker zone={edit @draft.time_zone} zones={@zones}/>
    </Hinted>
    <Hinted hint="A new motion can be discussed and amended for this long before the vote. At 0, voting starts at once.">
      <Field label="Days to discuss" type="number" value={edit @draft.discussion_days} required/>
    </Hinted>
    <Hinted hint="Motions that are already open keep their deadlines.">
      <Field label="Days to vote" type="number" value={edit @draft.voting_days} required/>
    </Hinted>
    <footer><button class="primary">"Save"</button></footer>
  </form>
}

view ZonePicker(edit zone: Draft<Text>, zones: [Text]) {
  live typed = @zone.text().replace(" ", "_")
  live matches = zones.filter(name => text_search.contains(name, @typed)).first_items(50).list()

  <label>
    "Time zone"
    <combobox.Combobox
      text={@zone.text()}
      options={@matches}
      placeholder="Type a city"
      form-part={edit @zone}
      on.input={@zone.set(value)}
      on.pick={@zone.set(value)}
    >
      view row(name) { {name} }
    </combobox.Combobox>
  </label>
}
