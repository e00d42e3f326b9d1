// What has happened to a repair, and who did it.
import locale
import ../../src/history { Event, Happening }
import ../../src/repairs

fn describe(what: Happening) -> Text {
  match what {
    :reported => "reported the fault"
    :quoted(version) => "sent quote {version}"
    :accepted(version) => "accepted quote {version}"
    :declined(version) => "declined quote {version}"
    :completed => "completed the repair"
    :canceled => "canceled the repair"
    :wrote => "wrote"
  }
}

// Times are in the dealer's zone, so that they agree with the day that cover is judged on.
pub view RepairHistory(events: [Event], time_zone: Str) {
  <ol class="history">
    for i, entry in events key i {
      <li>
        <span><strong>{entry.who}</strong>" {describe(entry.what)}"</span>
        <small>{locale.date_time(entry.at, zone: time_zone)}</small>
        if not entry.note.is_blank() { <p class="typed">{entry.note}</p> }
      </li>
    }
  </ol>
}

pub view MessageForm(repair_id: Text) {
  <form
    class="message-form"
    key={repair_id}
    on.submit={
      await Server.repairs.send_message(repair_id, form)
      form.reset()
    }
  >
    <div>
      <label>
        "Message"
        <textarea name="text" aria-label="Message" rows="2" required></textarea>
        <small>"The owner and the staff can all read this."</small>
      </label>
    </div>
    <button>"Send"</button>
  </form>
}
