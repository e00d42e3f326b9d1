// The buttons that ask before they take a step.
import ../../share/quote { Note }
import ../../src/repairs { ShownRepair }
import ./note_dialog { NoteDialog }

pub view DeclineButton(on.confirm: Note, ...button) {
  var is_asking = false

  <button on.click={@is_asking = true} ...>"Decline"</button>
  if @is_asking {
    <NoteDialog
      title="Decline this quote?"
      label="Your reason (optional)"
      accept="Decline the quote"
      on.accept={await on.confirm(value)}
      on.close={@is_asking = false}
    >
      <p>"No work will be done, even what's covered. A technician may send you another quote."</p>
    </NoteDialog>
  }
}

pub view CompleteButton(repair: ShownRepair, on.confirm: Note, ...button) {
  var is_asking = false

  <button class="primary" on.click={@is_asking = true} ...>"Complete the repair"</button>
  if @is_asking {
    <NoteDialog
      title="Is all the work in quote {repair.quotes.size} done?"
      label="A note for the owner (optional)"
      accept="Yes, it's done"
      on.accept={await on.confirm(value)}
      on.close={@is_asking = false}
    >
      <p>"This can't be undone. If the work turned out differently, revise the quote first."</p>
      <ul>
        for part in repair.quotes.last()?.parts() else [] {
          <li>"{part.name} starts its {part.warranty_days}-day warranty today."</li>
        }
      </ul>
    </NoteDialog>
  }
}

pub view CancelButton(on.confirm: Note) {
  var is_asking = false

  <button class="ghost" on.click={@is_asking = true}>"Cancel the repair"</button>
  if @is_asking {
    <NoteDialog
      title="Cancel this repair?"
      label="The reason (optional)"
      accept="Yes, cancel it"
      on.accept={await on.confirm(value)}
      on.close={@is_asking = false}
    >
      <p>
        "It can't be reopened. If the fault is reported again, its cover will be judged on that later day."
      </p>
    </NoteDialog>
  }
}
