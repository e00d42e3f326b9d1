// The dealer's settings, which only a manager can open.
import editing { Draft }
import text_search
import widgets/combobox
import widgets/toasts
import ../../share/money { Currency }
import ../../src/setup
import ./form_fields { Field }
import ./layout { Shell }

view SettingsScreen() at "/settings" in Shell {
  live current = await Server.setup.current()
  var draft = Draft.of(@current.dealer)

  <title>"Settings"</title>
  <h1>"Settings"</h1>
  <form
    class="card sheet"
    edits={edit @draft}
    key={1}
    on.submit={
      await Server.setup.change(form)
      toasts.show("The settings are saved.", kind: :success)
    }
  >
    <h2>"The business"</h2>
    <div class="pair">
      <Field label="Business name" value={edit @draft.name} required/>
      <ZoneField chosen={edit @draft.time_zone} zones={@current.time_zones}/>
    </div>
    <p class="muted">
      "The time zone decides which day a fault is reported on, and so what's covered."
    </p>

    <h2>"New quotes"</h2>
    <div class="pair">
      <label>
        "Currency"
        <select value={edit @draft.currency}>
          for currency in Currency.all { <option value={currency.name}>{currency.label}</option> }
        </select>
      </label>
      <Field
        label="Usual hourly rate"
        inputmode="decimal"
        value={edit @draft.hourly_rate}
        required
      />
    </div>

    <h2>"New sales"</h2>
    <div class="pair">
      <Field
        label="Usual months for parts"
        inputmode="numeric"
        value={edit @draft.parts_months}
        required
      />
      <Field
        label="Usual months for labor"
        inputmode="numeric"
        value={edit @draft.labor_months}
        required
      />
    </div>
    <footer><button class="primary">"Save"</button></footer>
  </form>
}

view ZoneField(edit chosen: Draft<Text>, zones: [Text]) {
  live typed = @chosen.text().replace(" ", "_")
  live matches = zones.filter(name => text_search.contains(name, @typed))

  <div class="field">
    <label for="time-zone">"Time zone"</label>
    <combobox.Combobox
      id="time-zone"
      form-part={edit @chosen}
      text={@chosen.text()}
      options={@matches[..min(@matches.size, 50)]}
      on.input={@chosen.set(value)}
      on.pick={@chosen.set(value)}
    >
      view row(name) { {name} }
    </combobox.Combobox>
  </div>
}
