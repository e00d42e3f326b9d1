// The form that adds an extra warranty.
import editing { Draft }
import locale
import text_search
import widgets/combobox { Option }
import widgets/dialog
import ../../share/extra { ChosenPart, Extra, Scope }
import ../../src/appliances { ShownAppliance }
import ../../src/extras
import ./form_fields { Field }
import ./part_picking
import ./wording

pub view ExtraDialog(appliance: ShownAppliance, on.close) {
  live parts = Server.extras.parts_for(appliance.id)
  live copies = Server.extras.copies_for(appliance.id)
  var draft = Draft<Extra>.blank().preset((edit extra) => {
    extra.origin.set(:maker)
    extra.origin.plan.set(appliance.today)
    extra.scope.set(:chosen_parts([]))
  })

  <dialog.Dialog aria-label="New extra warranty" on.close={on.close()}>
    <form
      edits={edit @draft}
      key={appliance.id}
      on.submit={
        await Server.extras.add(appliance.id, form)
        on.close()
      }
    >
      <h2>"Add an extra warranty"</h2>
      if @copies is some(offered) and not offered.is_empty() {
        <Copies offered={offered} model={appliance.sale.model} on.pick={@draft.set(value)}/>
      }
      <div>
        <label>
          "Name"
          <input aria-label="Name" value={edit @draft.name} required autocomplete="off" autofocus/>
          <small>"Later owners of this appliance will see the name, so keep it impersonal."</small>
        </label>
      </div>
      <div>
        <label>
          "Type"
          <select aria-label="Type" value={edit @draft.origin}>
            <option value="maker">"A maker's warranty"</option>
            <option value="plan">"A plan"</option>
          </select>
          <small>
            if @draft.origin.plan.is_on() {
              "It covers only faults that are reported from now on, and within its days."
            } else {
              "It runs from the sale on {locale.date(appliance.sale.sold_on)}, and also covers faults that are already open."
            }
          </small>
        </label>
      </div>
      if @draft.origin.plan.is_on() {
        <Field label="First day" type="date" value={edit @draft.origin.plan} required/>
      }
      <Field label="Months" inputmode="numeric" value={edit @draft.months} required/>
      <div>
        <label>
          "What it covers"
          <select value={edit @draft.scope}>
            <option value="chosen_parts">"Chosen parts"</option>
            <option value="all_parts">"All parts"</option>
            <option value="labor">"Labor"</option>
            <option value="parts_and_labor">"All parts and labor"</option>
          </select>
        </label>
      </div>
      if @draft.scope.value() is some(:chosen_parts(chosen)) {
        <PartChoice scope={edit @draft.scope} chosen={chosen} listed={@parts}/>
      }
      <p class="muted">
        "It can't be edited afterwards, only withdrawn. If it alters an open quote, the owner will have to accept that again."
      </p>
      <footer>
        <button class="primary">"Add the warranty"</button>
        <button type="button" on.click={on.close()}>"Cancel"</button>
      </footer>
    </form>
  </dialog.Dialog>
}

view Copies(offered: [Extra], model: Str, on.pick: Extra) {
  <div class="field">
    <strong class="typed">"Copy from another {model}"</strong>
    <ul class="list copies">
      for i, terms in offered key i {
        <li>
          <div><span>{terms.name}</span><small>{wording.extra_terms(terms)}</small></div>
          <button
            type="button"
            class="small"
            aria-label="Copy {terms.name}"
            on.click={on.pick(terms)}
          >
            "Copy"
          </button>
        </li>
      }
    </ul>
  </div>
}

fn as_option(part: ChosenPart) -> Option { Option { value: part.part_id, label: part.name } }

// `listed` is none until the list has come.
view PartChoice(edit scope: Draft<Scope>, chosen: [ChosenPart], listed: List<ChosenPart>?) {
  var search = ""

  // Clearing the text would otherwise open the whole list, over the button that's pressed next.
  var is_just_cleared = false
  live options = listed.map(all => {
    all
      .filter(part => not @is_just_cleared and text_search.contains(part.name, @search))
      .map(as_option)
  })

  <div class="field">
    <label for="chosen-parts">"Parts"</label>
    <combobox.MultiSelect
      id="chosen-parts"
      placeholder="Type to choose a part"
      form-part={edit @scope}
      form-problem={part_picking.problem(@search)}
      chosen={chosen.map(as_option)}
      options={@options}
      no_options="No such part is listed for this kind of appliance."
      on.click={@is_just_cleared = false}
      on.keydown={
        if event.key is "ArrowDown" | "ArrowUp" { @is_just_cleared = false }
        part_picking.hold_enter(event)
      }
      on.search={
        @is_just_cleared = value.is_empty() and not @search.is_empty()
        @search = value
      }
      on.change={@scope.set(:chosen_parts(value.map(it => ChosenPart {
        part_id: it.value,
        name: it.label,
      })))}
    />
  </div>
}
