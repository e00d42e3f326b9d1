// Fields that several forms use.
import editing { Draft }
import ../../share/sale { Kind }

// An input and its label. If what's typed is refused, Stet puts the reason after the label, inside
// the div.
pub view Field(label: Str, ...input) {<div><label>{label} <input .../></label></div>}

pub view KindField(edit kind: Draft<Kind>) {
  <div>
    <label>
      "Kind of appliance"
      <select value={edit @kind}>
        for choice in Kind.all { <option value={choice.name}>{choice.label}</option> }
      </select>
    </label>
  </div>
}
