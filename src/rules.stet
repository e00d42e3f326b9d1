// The tests behind `State.rules`. Each compares the saved data before a change and after it.
import server/private_rows { Private }
import server/saved_state { Tx }
import ./appliance { Appliance }
import ./roles
import ./state { State }

// A rule has to read every owner's rows. The claim in main.stet stops any export from using this.
fn opened<T>(stored: Private<T>) -> read T {
  from stored

  stored.read(private_rows.read_as(stored.owner)) else never
}

fn appliance_in(state: State, id: Str) -> Appliance? { copy opened(try state.appliances.get(id)) }

pub fn only_owner_or_staff_edits(before: State, after: State, tx: Tx) -> Bool {
  roles.may(tx.role, :serve) or after.repairs.all_changes(before.repairs, (_, was, now) => {
    address = before.address_of(tx.user_id)
    (was is none or was?.owner == address) and now?.owner == address
  })
}

pub fn reports_are_dated_today(before: State, after: State, tx: Tx) -> Bool {
  after.repairs.all_new_values(
    before.repairs,
    stored => opened(stored).report,
    report => {
      report.day == before.dealer.day_at(tx.now)
        and appliance_in(before, report.appliance_id) is some(appliance)
        and report.fitting_count == appliance.fittings.size
    },
  )
}

pub fn reports_are_kept(before: State, after: State) -> Bool {
  after.repairs.all_changes(before.repairs, (_, was, now) => {
    old_row = was else return true
    now is some(new_row) and opened(new_row).report == opened(old_row).report
  })
}
