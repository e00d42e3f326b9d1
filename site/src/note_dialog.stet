// Asks before a step is taken, with room to say something about it.
import widgets/dialog
import ../../share/quote { Note }

pub view NoteDialog(
  title: Str,
  label: Str,
  accept: Str,
  children: view(),
  on.accept: Note,
  on.close,
) {
  fn send(note: Note) {
    await on.accept(note)
    await on.close()
  }

  <dialog.Dialog aria-label={title} on.close={on.close()}>
    <form on.submit={await send(form)}>
      <h2>{title}</h2>
      children()
      <div><label>{label} <textarea name="note" rows="2" autofocus></textarea></label></div>
      <footer>
        <button class="primary">{accept}</button>
        <button type="button" on.click={on.close()}>"Go back"</button>
      </footer>
    </form>
  </dialog.Dialog>
}
