// What the server saves, and the rules that it follows. Rows are held in memory, and each change is
// synced to a log on disk before the reply is sent.
import server/members
import server/private_rows { Private }
import server/saved_state
import server/store
import ../share/part { Part }
import ../share/sale { Sale }
import ./appliance { Appliance, ApplianceIndexes }
import ./dealer { Dealer }
import ./repair { Repair, RepairIndexes, Report, Stamp }
import ./roles { Role }
import ./rules
import ./spelling

pub type UserName = Text
  where not it.is_blank() and it.char_count() <= 100, "Enter a name of up to 100 characters."

// An appliance belongs to an email address, so that a sale can be recorded before its buyer joins.
// A repair belongs to its appliance.
pub type State {
  pub dealer: Dealer = Dealer {},
  pub names: store.Table<Text, UserName> = store.Table(),           // by user id
  pub readonly addresses: store.Table<Text, Text> = store.Table(),  // by user id
  pub parts: store.Table<Text, Part, store.InMemory, PartIndexes> = store.Table(),
  pub appliances: store.Table<Text, Private<Appliance>, store.InMemory, ApplianceIndexes> =
    store.Table(),
  pub repairs: store.Table<Text, Private<Repair>, store.InMemory, RepairIndexes> = store.Table(),

  // Who last sent each invitation that hasn't been accepted, by the invitee's id. One from a
  // release that didn't record this has no row.
  pub inviters: store.Table<Text, Text> = store.Table(),
}

pub State is store.Tables

pub data PartIndexes { name: store.Index<(Text, Text)> }

pub PartIndexes is store.Indexes<Text, Part> {
  fn add_keys(edit self, _id: Text, part: Part) { @name.add_unique(part_key(part)) }
}

// Two entries for the same part would split its cover between them.
pub fn part_key(part: Part) -> (Text, Text) { (part.kind.name, spelling.key(part.name)) }

// Nobody can sign in to an account without having read a mail that was sent to its address.
pub fn State.add_person(edit self, id: Str, name: UserName, address: Str) {
  @names.put(id, name)
  @addresses.put(id, address.lower_ascii())
}

pub fn State.remove_person(edit self, id: Str) {
  @names.remove(id)
  @addresses.remove(id)
  @inviters.remove(id)
}

pub fn State.address_of(self, user_id: Str) -> Text? { @addresses.get(user_id) }

pub fn State.owns(self, user_id: Str, appliance_id: Str) -> Bool {
  // The rules and access.stet both call this, so only this claim would notice a mistake in it.
  claim result
    == (@addresses.row(user_id) is some(address)
      and @appliances.row(appliance_id)?.owner == address)

  @appliances.get(appliance_id) is some(stored) and @address_of(user_id) == stored.owner
}

pub fn State.add_appliance(edit self, id: Str, sale: Sale) {
  @appliances.insert(id, Private("{sale.owner_email}", Appliance { sale }))
}

pub fn State.put_appliance(edit self, id: Str, appliance: Appliance) {
  @appliances.put(id, Private("{appliance.sale.owner_email}", appliance))
}

pub fn State.stamp(self, tx: saved_state.Tx, appliance_id: Str, note: Str = "") -> Stamp {
  Stamp { user_id: tx.user_id, at: tx.now, note, address: @appliances.get(appliance_id)?.owner }
}

// The oldest comes first.
pub fn State.repair_ids(self, appliance_id: Str) -> List<Text> {
  @repairs.all_with_key(it => it.appliance, appliance_id).keys()
}

pub fn State.add_repair(edit self, id: Str, report: Report) {
  @repairs.insert(id, Private(report.appliance_id, Repair { report }))
}

pub fn State.put_repair(edit self, id: Str, repair: Repair) {
  @repairs.put(id, Private(repair.report.appliance_id, repair))
}

pub const database = saved_state.Database<State>.new()

// Users sign in with an email address that they've shown is theirs. Their session is in a cookie.
pub const store_options: saved_state.Options = saved_state.Options {
  members: members.Options {
    token_transport: :cookie,
    names: :confirmed_emails,
    top_role: Role.manager.rank(),  // so that a manager who leaves can be removed by another
  },
}

pub State is saved_state.Stored {
  keeps_members = true
  keeps_jobs = true
  staff_role = Role.manager.rank()  // Only a manager may call an export that takes `Staff`.

  // This runs after every change, and nothing is saved if a rule is broken.
  fn rules(before: State, after: State, edit tx: saved_state.Tx) {
    // A new table won't compile until it's listed here, as a reminder to give it rules.
    State { dealer: _, names: _, addresses: _, parts: _, appliances: _, repairs: _, inviters: _ } =
      after

    // rules/accounts.stet
    rules.only_managers_set_up_accounts(before, after, edit tx)
    rules.addresses_never_change(before, after, edit tx)
    rules.inviters_are_recorded(before, after, edit tx)
    rules.inviters_are_managers(after, edit tx)

    // rules/desk.stet
    rules.only_managers_change_settings(before, after, edit tx)
    rules.only_technicians_list_parts(before, after, edit tx)
    rules.quoted_parts_stay_listed(before, after, edit tx)

    // rules/sales.stet
    rules.only_clerks_record_sales(before, after, edit tx)
    rules.new_sale_dates_are_likely(before, after, edit tx)
    rules.corrections_are_recorded(before, after, edit tx)
    rules.nobody_takes_an_appliance(before, after, edit tx)
    rules.former_owners_are_mailed(before, after, edit tx)

    // rules/extras.stet
    rules.only_clerks_change_extras(before, after, edit tx)
    rules.extras_are_kept(before, after, edit tx)
    rules.new_plans_are_not_backdated(before, after, edit tx)
    rules.chosen_parts_stay_listed(before, after, edit tx)

    // rules/repairs.stet
    rules.only_owner_or_staff_edits(before, after, edit tx)
    rules.reports_are_dated_today(before, after, edit tx)
    rules.reports_are_kept(before, after, edit tx)
    rules.messages_are_kept(before, after, edit tx)
    rules.stamps_have_the_address(before, after, edit tx)
    rules.endings_are_final(before, after, edit tx)

    // rules/quotes.stet
    rules.only_technicians_list_work(before, after, edit tx)
    rules.quotes_follow_the_cover(before, after, edit tx)
    rules.open_quotes_follow_the_sale_and_extras(before, after, edit tx)
    rules.no_open_quote_is_left_misjudged(before, after, edit tx)

    // rules/answers.stet
    rules.versions_are_kept(before, after, edit tx)
    rules.new_versions_are_unanswered(before, after, edit tx)
    rules.only_the_owner_answers(before, after, edit tx)
    rules.answers_are_kept(before, after, edit tx)
    rules.only_staff_undo_an_acceptance(before, after, edit tx)

    // rules/fittings.stet
    rules.only_accepted_work_is_completed(before, after, edit tx)
    rules.fitted_parts_get_warranties(before, after, edit tx)
    rules.only_completions_start_warranties(before, after, edit tx)
    rules.fittings_are_kept(before, after, edit tx)
    rules.fitted_appliances_keep_their_kind(before, after, edit tx)

    // A function needs such a line of its own to pass on those of the functions that it calls.
    // Without this one, each rule would have to hold for any two states, and not just for
    // mutations.
    proved require true
  }

  // A release also tests these on the rows that it starts with.
  fn invariants(before: State, after: State, edit checks: saved_state.Checks) {
    rules.appliances_are_filed_by_address(before, after, edit checks)
    rules.repairs_are_filed_by_appliance(before, after, edit checks)
    proved require true  // as in `rules`
  }
}

// ## For claims and proofs

pub spec fn State.saved_appliance(self, id: Str) -> Appliance? {
  stored = try @appliances.row(id)
  stored.read(private_rows.read_as(stored.owner))
}

pub spec fn State.saved_repair(self, id: Str) -> Repair? {
  stored = try @repairs.row(id)
  stored.read(private_rows.read_as(stored.owner))
}

pub spec fn State.differs_only_in_repairs(self, other: State) -> Bool {
  identical(self, State { ..other, repairs: @repairs })
}

pub spec fn State.differs_only_in_parts(self, other: State) -> Bool {
  identical(self, State { ..other, parts: @parts })
}
