// The rows of the quote editor.
import editing { Draft }
import icons { Icon }
import text_search
import widgets/combobox
import ../../share/money { Currency, Price }
import ../../share/quote { Basis, Work }
import ../../src/parts { ListedPart }
import ./form_fields { Field }
import ./part_picking

pub view PartPicker(
  edit work: Draft<Work>,
  parts: [ListedPart],
  basis: Basis,
  on.pick: ListedPart,
) {
  var search = ""

  // In the empty field, the first part is no likelier to be meant than any other.
  live mode: combobox.Mode = if @search.is_empty() { :suggest } else { :auto_highlight }

  <combobox.Combobox
    aria-label="Add a part"
    placeholder="Type to add a part"
    data-never-store=""
    form-part={edit @work.parts}
    form-problem={part_picking.problem(@search)}
    mode={@mode}
    text={@search}
    options={parts.filter(listed => text_search.contains(listed.part.name, @search))}
    on.keydown={part_picking.hold_enter(event)}
    on.input={@search = value}
    on.pick={
      @search = ""
      on.pick(value)
    }
  >
    view row(listed) {
      <span>{listed.part.name}</span>
      if basis.judge(:part(listed.part.as_replacement(listed.id))).is_covered {
        <span class="badge success end">"Covered"</span>
      }
    }
  </combobox.Combobox>
}

pub view PartRows(edit work: Draft<Work>) {
  for i, part in @work.parts {
    name = part.name.text()
    <div class="work-row">
      <strong>{name}</strong>
      <Field
        label="Warranty days"
        aria-label="Warranty days for {name}"
        inputmode="numeric"
        value={edit @work.parts[i].warranty_days}
        required
      />
      <Field
        label="Price"
        aria-label="Price of {name}"
        inputmode="decimal"
        value={edit @work.parts[i].price}
        required
      />
      <RemoveButton aria-label="Remove {name}" on.click={_ = @work.parts.remove(i)}/>
    </div>
  }
}

pub view LaborRows(edit work: Draft<Work>, hourly_rate: Price) {
  fn add_row() {
    edit row = @work.labor.add()
    row.id.set(Random.below(1 << 50))
    row.hours.set(1)
    row.rate.set(hourly_rate)
  }

  for i, _labor in @work.labor {
    <div class="work-row">
      <Field
        label="Task"
        aria-label="Task {i + 1}"
        value={edit @work.labor[i].description}
        required
      />
      <Field
        label="Hours"
        aria-label="Hours for task {i + 1}"
        inputmode="decimal"
        value={edit @work.labor[i].hours}
        required
      />
      <Field
        label="Hourly rate"
        aria-label="Hourly rate for task {i + 1}"
        inputmode="decimal"
        value={edit @work.labor[i].rate}
        required
      />
      <RemoveButton aria-label="Remove task {i + 1}" on.click={_ = @work.labor.remove(i)}/>
    </div>
  }
  <div>
    <button type="button" on.click={add_row()}><Icon name={icons.plus}/>"Add labor"</button>
  </div>
}

pub view CurrencyField(edit currency: Draft<Currency>, choices: [Currency]) {
  <div>
    <label>
      "Currency"
      <select aria-label="Currency" value={edit @currency}>
        for choice in choices { <option value={choice.name}>{choice.label}</option> }
      </select>
      <small>
        "The desk's currency has changed since this was sent. Amounts aren't converted."
      </small>
    </label>
  </div>
}

view RemoveButton(...button) {
  <button type="button" class="ghost icon" ...><Icon name={icons.x}/></button>
}
