// The forms that add a part to the list, and change one.
import calls
import editing { Draft }
import widgets/dialog
import ../../share/part { Part }
import ../../share/sale { Kind }
import ../../src/parts { ListedPart }
import ./form_fields { Field, KindField }

// The person chooses the kind of appliance, unless it's given.
pub view NewPartDialog(kind: Kind? = none, on.add: ListedPart, on.close) {
  var draft = Draft<Part>.blank().preset((edit part) => part.kind.set(kind else :washer))

  <dialog.Dialog aria-label="List a new part" on.close={on.close()}>
    <form edits={edit @draft} key={1} on.submit={await on.add(await Server.parts.add(form))}>
      <h2>"List a new part"</h2>
      if kind is none { <KindField kind={edit @draft.kind}/> }
      <PartFields part={edit @draft}/>
      <footer>
        <button class="primary">"Add to the list"</button>
        <button type="button" on.click={on.close()}>"Cancel"</button>
      </footer>
    </form>
  </dialog.Dialog>
}

pub view EditPartDialog(listed: ListedPart, on.close) {
  var draft = Draft.of(listed.part)
  live decision = calls.deciding_on(listed)

  <dialog.Dialog aria-label="Edit a part" on.close={on.close()}>
    <form
      edits={edit @draft}
      key={listed.id}
      on.submit={
        await Server.parts.change(listed.id, form)
        on.close()
      }
    >
      <h2>"Edit a part"</h2>
      <PartFields part={edit @draft}/>
      <p class="muted">
        "Quotes that have been sent, and parts that have been fitted, keep their terms."
      </p>
      <footer>
        <button class="primary">"Save"</button>
        <button
          type="button"
          class="ghost danger"
          on.click={await Server.parts.remove(@decision.seen)}
        >
          "Remove"
        </button>
        <button type="button" on.click={on.close()}>"Cancel"</button>
      </footer>
    </form>
  </dialog.Dialog>
}

view PartFields(edit part: Draft<Part>) {
  <Field label="Part name" value={edit @part.name} required autofocus/>
  <Field label="Usual price" inputmode="decimal" value={edit @part.price} required/>
  <Field
    label="Its own warranty, in days"
    inputmode="numeric"
    value={edit @part.warranty_days}
    required
  />
}
