// What the server saves, and the rules that it follows. Rows are held in memory, and each change is
// synced to a log on disk before the reply is sent.
import server/members
import server/private_rows { Private }
import server/saved_state
import server/store
import ../share/part { Part }
import ../share/sale { Sale }
import ./appliance { Appliance, ApplianceIndexes }
import ./dealer { Dealer }
import ./repair { Repair, RepairIndexes, Report, Stamp }
import ./roles { Role }
import ./rules
import ./spelling

pub type UserName = Text
  where not it.is_blank() and it.char_count() <= 100, "Enter a name of up to 100 characters."

// An appliance belongs to an email address, so that a sale can be recorded before its buyer joins.
// A repair belongs to its appliance.
pub type State {
  pub dealer: Dealer = Dealer {},
  pub names: store.Table<Text, UserName> = store.Table(),  // by user id
  addresses: store.Table<Text, Text> = store.Table(),      // by user id
  pub parts: store.Table<Text, Part, store.InMemory, PartIndexes> = store.Table(),
  pub appliances: store.Table<Text, Private<Appliance>, store.InMemory, ApplianceIndexes> =
    store.Table(),
  pub repairs: store.Table<Text, Private<Repair>, store.InMemory, RepairIndexes> = store.Table(),

  // Who last sent each invitation that hasn't been accepted, by the invitee's id. One from a
  // release that didn't record this has no row.
  pub inviters: store.Table<Text, Text> = store.Table(),
}

pub State is store.Tables

pub data PartIndexes { name: store.Index<(Text, Text)> }

pub PartIndexes is store.Indexes<Text, Part> {
  fn add_keys(edit self, _id: Text, part: Part) { @name.add_unique(part_key(part)) }
}

// Two entries for the same part would split its cover between them.
pub fn part_key(part: Part) -> (Text, Text) { (part.kind.name, spelling.key(part.name)) }

// Nobody can sign in to an account without having read a mail that was sent to its address.
pub fn State.add_person(edit self, id: Str, name: UserName, address: Str) {
  @names.put(id, name)
  @addresses.put(id, address.lower_ascii())
}

pub fn State.remove_person(edit self, id: Str) {
  @names.remove(id)
  @addresses.remove(id)
  @inviters.remove(id)
}

pub fn State.address_of(self, user_id: Str) -> Text? { @addresses.get(user_id) }

pub fn State.owns(self, user_id: Str, appliance_id: Str) -> Bool {
  // The rules and access.stet both call this, so only this claim would notice a mistake in it.
  claim result
    == (@addresses.row(user_id) is some(address)
      and @appliances.row(appliance_id)?.owner == address)

  @appliances.get(appliance_id) is some(stored) and @address_of(user_id) == stored.owner
}

pub fn State.add_appliance(edit self, id: Str, sale: Sale) {
  @appliances.insert(id, Private("{sale.owner_email}", Appliance { sale }))
}

pub fn State.put_appliance(edit self, id: Str, appliance: Appliance) {
  @appliances.put(id, Private("{appliance.sale.owner_email}", appliance))
}

pub fn State.stamp(self, tx: saved_state.Tx, appliance_id: Str, note: Str = "") -> Stamp {
  Stamp { user_id: tx.user_id, at: tx.now, note, address: @appliances.get(appliance_id)?.owner }
}

// The oldest comes first.
pub fn State.repair_ids(self, appliance_id: Str) -> List<Text> {
  @repairs.all_with_key(it => it.appliance, appliance_id).keys()
}

pub fn State.add_repair(edit self, id: Str, report: Report) {
  @repairs.insert(id, Private(report.appliance_id, Repair { report }))
}

pub fn State.put_repair(edit self, id: Str, repair: Repair) {
  @repairs.put(id, Private(repair.report.appliance_id, repair))
}

pub const database = saved_state.Database<State>.new()

// Users sign in with an email address that they've shown is theirs. Their session is in a cookie.
pub const store_options: saved_state.Options = saved_state.Options {
  members: members.Options {
    token_transport: :cookie,
    names: :confirmed_emails,
    top_role: Role.manager.rank(),  // so that a manager who leaves can be removed by another
  },
}

pub State is saved_state.Stored {
  keeps_members = true
  keeps_jobs = true
  staff_role = Role.manager.rank()  // Only a manager may call an export that takes `Staff`.

  // This runs after every change, and nothing is saved if a rule is broken. Each `proved require`
  // also has the prover show that no mutation could break its rule.
  fn rules(before: State, after: State, edit tx: saved_state.Tx) {
    State { dealer, names, addresses, parts, appliances: _, repairs: _, inviters: _ } = after

    only_own_account = names.all_changes(before.names, (id, _, _) => id == tx.user_id)
      and addresses.all_changes(before.addresses, (id, was, _) => id == tx.user_id and was is none)
    tx.guard_rule(
      "only a manager can set up someone else's account",
      only_own_account or roles.may(tx.role, :manage),
    )

    // Whoever could would own that address's appliances. The rule above lets managers through.
    same_addresses =
      addresses.all_changes(before.addresses, (_, was, now) => was is none or now is none)
    tx.guard_rule("an account's address never changes", same_addresses)

    tx.guard_rule(
      "an invitation records its sender until it's accepted or withdrawn",
      rules.inviters_are_recorded(before, after, tx),
    )

    tx.guard_rule(
      "no invitation outlasts its sender's time as a manager",
      rules.inviters_are_managers(after, tx),
    )

    kept_settings = tx.keeps_rule(
      "only a manager changes the settings",
      dealer == before.dealer or roles.may(tx.role, :manage),
    )
    proved require kept_settings

    same_parts = parts.all_changes(before.parts, (_, _, _) => false)
    kept_parts = tx.keeps_rule(
      "only a technician or a manager keeps the parts list",
      same_parts or roles.may(tx.role, :repair),
    )
    proved require kept_parts

    kept_listings = tx.keeps_rule(
      "a part keeps its kind, and stays listed while it's on a quote",
      rules.quoted_parts_stay_listed(before, after),
    )
    proved require kept_listings

    kept_sales = tx.keeps_rule(
      "only a clerk or a manager records a sale",
      rules.only_clerks_record_sales(before, after, tx),
    )
    proved require kept_sales

    kept_dates = tx.keeps_rule(
      "no sale is given a date before 1970",
      rules.new_sale_dates_are_likely(before, after),
    )
    proved require kept_dates

    kept_fittings = tx.keeps_rule(
      "a fitted part's warranty is never changed or removed",
      rules.fittings_are_kept(before, after),
    )
    proved require kept_fittings

    tx.guard_rule(
      "an appliance keeps its kind once a part is fitted",
      rules.fitted_appliances_keep_their_kind(before, after),
    )

    kept_clerks = tx.keeps_rule(
      "only a clerk or a manager adds, withdraws or puts back an extra",
      rules.only_clerks_change_extras(before, after, tx),
    )
    proved require kept_clerks

    kept_extras = tx.keeps_rule(
      "an extra is never edited, and records who changed it and when",
      rules.extras_are_kept(before, after, tx),
    )
    proved require kept_extras

    kept_plans = tx.keeps_rule(
      "a plan is never backdated",
      rules.new_plans_are_not_backdated(before, after, tx),
    )
    proved require kept_plans

    tx.guard_rule(
      "a part that a standing extra names is listed for the appliance's kind",
      rules.chosen_parts_stay_listed(before, after),
    )

    kept_apart = tx.keeps_rule(
      "only its owner and the staff can touch a repair",
      rules.only_owner_or_staff_edits(before, after, tx),
    )
    proved require kept_apart

    kept_days = tx.keeps_rule(
      "nobody chooses the day of a report",
      rules.reports_are_dated_today(before, after, tx),
    )
    proved require kept_days

    kept_reports =
      tx.keeps_rule("a report is never changed or removed", rules.reports_are_kept(before, after))
    proved require kept_reports

    kept_work = tx.keeps_rule(
      "only a technician or a manager lists work",
      rules.only_technicians_list_work(before, after, tx),
    )
    proved require kept_work

    kept_cover = tx.keeps_rule(
      "cover is judged on the day of the report",
      rules.quotes_follow_the_cover(before, after),
    )
    proved require kept_cover

    kept_current = tx.keeps_rule(
      "open quotes follow a corrected sale",
      rules.open_quotes_follow_the_sale(before, after),
    )
    proved require kept_current

    kept_standing = tx.keeps_rule(
      "open quotes follow the extras that stand",
      rules.open_quotes_follow_the_extras(before, after),
    )
    proved require kept_standing

    tx.guard_rule(
      "no change to an appliance leaves an open quote misjudged",
      rules.open_quotes_stay_right(before, after),
    )

    kept_versions =
      tx.keeps_rule("a changed quote is a new version", rules.versions_are_kept(before, after))
    proved require kept_versions

    kept_fresh = tx.keeps_rule(
      "a new version needs a fresh acceptance",
      rules.new_versions_are_unanswered(before, after),
    )
    proved require kept_fresh

    kept_answers = tx.keeps_rule(
      "only the owner answers a quote",
      rules.only_the_owner_answers(before, after, tx),
    )
    proved require kept_answers

    kept_word =
      tx.keeps_rule("an answer is never taken back", rules.answers_are_kept(before, after))
    proved require kept_word

    kept_acceptances = tx.keeps_rule(
      "only the staff cancel or replace an accepted quote",
      rules.only_staff_undo_an_acceptance(before, after, tx),
    )
    proved require kept_acceptances

    kept_messages = tx.keeps_rule(
      "a message names its writer, and is never changed or removed",
      rules.messages_are_kept(before, after, tx),
    )
    proved require kept_messages

    kept_addresses = tx.keeps_rule(
      "what's written is stamped with the appliance's address",
      rules.stamps_have_the_address(before, after),
    )
    proved require kept_addresses

    kept_consent = tx.keeps_rule(
      "only accepted work is completed, and by a technician",
      rules.only_accepted_work_is_completed(before, after, tx),
    )
    proved require kept_consent

    kept_warranties = tx.keeps_rule(
      "every fitted part starts a warranty",
      rules.fitted_parts_get_warranties(before, after, tx),
    )
    proved require kept_warranties

    kept_starts = tx.keeps_rule(
      "only a completed repair starts a part's warranty",
      rules.only_completions_start_warranties(before, after),
    )
    proved require kept_starts

    kept_endings =
      tx.keeps_rule("a repair that has ended never changes", rules.endings_are_final(before, after))
    proved require kept_endings

    kept_corrections = tx.keeps_rule(
      "each correction of a sale is recorded",
      rules.corrections_are_recorded(before, after, tx),
    )
    proved require kept_corrections

    kept_owners = tx.keeps_rule(
      "nobody moves an appliance to their own address",
      rules.nobody_takes_an_appliance(before, after, tx),
    )
    proved require kept_owners

    tx.guard_rule(
      "nobody loses an appliance by another's hand without being mailed",
      rules.former_owners_are_mailed(before, after, tx),
    )
  }

  // A release also tests these on the rows that it starts with.
  fn invariants(before: State, after: State, edit checks: saved_state.Checks) {
    held_owners = checks.keeps_rule(
      "an appliance belongs to the address on its sale",
      rules.appliances_are_filed_by_address(before, after),
    )
    proved require held_owners

    held_repairs = checks.keeps_rule(
      "a repair belongs to the appliance in its report",
      rules.repairs_are_filed_by_appliance(before, after),
    )
    proved require held_repairs
  }
}

// ## For claims and proofs

pub spec fn State.saved_appliance(self, id: Str) -> Appliance? {
  stored = try @appliances.row(id)
  stored.read(private_rows.read_as(stored.owner))
}

pub spec fn State.saved_repair(self, id: Str) -> Repair? {
  stored = try @repairs.row(id)
  stored.read(private_rows.read_as(stored.owner))
}

pub spec fn State.differs_only_in_repairs(self, other: State) -> Bool {
  identical(self, State { ..other, repairs: @repairs })
}

pub spec fn State.differs_only_in_parts(self, other: State) -> Bool {
  identical(self, State { ..other, parts: @parts })
}
