// The form that reports a fault.
import router
import widgets/dialog
import ../../src/repairs

pub view ReportDialog(appliance_id: Text, model: Str, on.close) {
  <dialog.Dialog aria-label="New fault" on.close={on.close()}>
    <form
      key={appliance_id}
      on.submit={
        id = await Server.repairs.report(appliance_id, form)
        router.push("/repairs/{id}")
      }
    >
      <h2>"Report a fault in {model}"</h2>
      <div>
        <label>
          "What's wrong?" <textarea name="fault" rows="4" required autofocus></textarea>
        </label>
      </div>
      <p class="muted">
        "Cover is judged on today's date, however long the repair takes. It can change only if the dealer corrects the sale or its warranties. No work is done until the owner accepts a quote."
      </p>
      <footer>
        <button class="primary">"Send the report"</button>
        <button type="button" on.click={on.close()}>"Cancel"</button>
      </footer>
    </form>
  </dialog.Dialog>
}
