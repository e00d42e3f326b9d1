// An invitation ends with its sender's time as a manager.
import test_tabs
import server/scenarios { TestClient, anonymous, checkpoint, kill, start, wait }
import ./account { joined, mailed_code, signed_in }
import ./main { play }
import ./people { Person, id_of, invite_by, invited, use_link }
import ./reset
import ./roles { Role }

with scenarios

fn roll(manager: TestClient) -> List<Text> {
  manager.send(Server.people.list()).map(it => "{it.name} {it.role.name}").sorted()
}

test "disabling or demoting a manager withdraws their invitations, and says so" with test_tabs {
  (ending, restoring) = each(("Disable", "Enable"), ("Make clerk", "Make manager"))
  play(() => {
    ((mia, _), admin) = (invited("mia", :manager), signed_in("admin"))
    (max, di) = (invite_by(mia, "max", :manager), invite_by(mia, "di", :clerk))
    expect use_link(invite_by(mia, "ed", :clerk))
    _ = invite_by(mia, "flo", :clerk)
    flo = invite_by(admin, "flo", :clerk)

    office = admin.open_tab("/people")
    office.click("Change mia@example.com")
    office.click(ending)
    expect not use_link(max) and not use_link(di)
    expect office.is_visible("2 invitations from mia were withdrawn.")
    expect office.is_visible("flo@example.com")
    expect not office.is_visible("max@example.com") and not office.is_visible("di@example.com")
    expect use_link(flo)

    office.click("Change mia@example.com")
    office.click(restoring)
    expect not use_link(max)
    expect roll(admin) == ["Manager manager", "ed clerk", "flo clerk", "mia manager"]
    expect joined("max").send(Server.account.me()).duties.is_empty()
  })
}

test "nobody is told of withdrawals when there were none" with test_tabs {
  play(() => {
    ((mia, _), admin) = (invited("mia", :manager), signed_in("admin"))
    office = admin.open_tab("/people")
    office.click("Change mia@example.com")
    office.click("Make clerk")
    expect not office.screen().contains("withdrawn")

    office.click("Change mia@example.com")
    office.click("Make manager")
    _ = invite_by(mia, "max", :manager)
    office.click("Change mia@example.com")
    office.click("Disable")
    expect office.is_visible("1 invitation from mia was withdrawn.")
  })
}

test "an invitation is withdrawn after a restart, though it's expired, disabled or mailed again" {
  fate = each("expired", "disabled", "mailed again")
  play(() => {
    (mia, mia_id) = invited("mia", :manager)
    var code = invite_by(mia, "max", :manager)
    match fate {
      "expired" => wait(24h * 8)
      "disabled" => _ = mia.send(Server.people.set_disabled(id_of(mia, "max"), true))
      else => {
        wait(1h)
        since = checkpoint()
        anonymous().send(Server.reset.send_link("max@example.com"))
        code = mailed_code("max", since)
      }
    }

    kill()
    start([])
    admin = signed_in("admin")
    expect admin.send(Server.people.set_role(mia_id, :owner)) == 1
    expect not use_link(code) and roll(admin) == ["Manager manager", "mia owner"]
  })
}

test "an invitee can't join by themselves, so their invitation is still withdrawn" {
  play(() => {
    ((mia, mia_id), admin) = (invited("mia", :manager), signed_in("admin"))
    _ = invite_by(mia, "max", :manager)
    since = checkpoint()
    anonymous().send(Server.account.join("max", "max@example.com", "a-password", none))
    code = mailed_code("max", since)
    expect anonymous()
        .send(Server.account.join("max", "max@example.com", "a-password", code)) fails e
      and e.kind is :invalid
    expect admin.send(Server.people.list()).filter(it => it.is_invited).map(it => it.name)
      == ["max"]
    expect admin.send(Server.people.set_disabled(mia_id, true)) == 1
    expect roll(admin) == ["Manager manager", "mia manager"]
  })
}

test "an invitee who asks for a new password, and uses that link, has accepted" {
  play(() => {
    ((mia, mia_id), admin) = (invited("mia", :manager), signed_in("admin"))
    _ = invite_by(mia, "max", :manager)
    wait(1h)
    since = checkpoint()
    anonymous().send(Server.reset.send_link("max@example.com"))
    expect use_link(mailed_code("max", since))
    expect admin.send(Server.people.set_disabled(mia_id, true)) == 0
    expect roll(admin) == ["Manager manager", "max manager", "mia manager"]
  })
}

// ## Whatever the managers do

type Sender = mia | meg
type Guest = max | di | ed

// The first manager takes each step but the first two.
type Step =
  | invite(Sender, Guest, Role)
  | accept(Guest)
  | withdraw(Guest)
  | promote(Guest)
  | give_role(Sender, Role)
  | disable(Sender)
  | enable(Sender)

type Steps = List<Step> where it.size <= 12

data Link { sender: Sender, code: Text }

// A plain record of who's waiting to accept, and who has.
data Office {
  admin: TestClient,
  waiting: Map<Text, Link> = Map(),
  accepted: List<Text> = [],
  ended_codes: List<Text> = [],
}

fn Office.person(self, name: Str) -> Person {
  copy (@admin.send(Server.people.list()).first_where(it => it.name == name) else never)
}

fn Office.is_manager(self, sender: Sender) -> Bool {
  person = @person(sender.name)
  person.role is :manager and not person.is_disabled
}

fn Office.end_link(edit self, name: Str) {
  if @waiting.swap_remove(name) is some(link) { @ended_codes.push(link.code) }
}

fn Office.run(edit self, step: Step) {
  match step {
    :invite(sender, guest, role) => if @is_manager(sender) and not @accepted.has(guest.name) {
      @end_link(guest.name)
      @waiting[guest.name] = Link {
        sender,
        code: invite_by(signed_in(sender.name), guest.name, role),
      }
    }
    :accept(guest) => if @waiting.swap_remove(guest.name) is some(link) {
      expect use_link(link.code)
      @accepted.push(guest.name)
    }
    :withdraw(guest) => if @waiting.has(guest.name) {
      @admin.send(Server.people.withdraw(@person(guest.name).id))
      @end_link(guest.name)
    }
    :promote(guest) => if @waiting.has(guest.name) {
      _ = @admin.send(Server.people.set_role(@person(guest.name).id, :manager))
    }
    :give_role(sender, role) =>
      _ = @admin.send(Server.people.set_role(@person(sender.name).id, role))
    :disable(sender) | :enable(sender) =>
      _ = @admin.send(Server.people.set_disabled(@person(sender.name).id, step is :disable(_)))
  }

  for name in @waiting.keys() {
    if not @is_manager(@waiting[name].sender) { @end_link(name) }
  }
}

test "an invitation lasts just while whoever last sent it stays a manager" (steps: Steps) {
  set_time_limit(5m)
  play(() => {
    for sender in Sender.all { _ = invited(sender.name, :manager) }
    var office = Office { admin: signed_in("admin") }
    opening: List<Step> = [:invite(:mia, :max, :manager), :invite(:meg, :di, :clerk)]
    for step in opening + steps {
      office.run(step)
      everyone = office.admin.send(Server.people.list())
      expect everyone.filter(it => it.is_invited).map(it => Text(it.name)).sorted()
        == office.waiting.keys().sorted()
      expect everyone.size == 3 + office.waiting.size + office.accepted.size
    }

    for code in office.ended_codes { expect not use_link(code) }
    for _, link in office.waiting { expect use_link(link.code) }
  })
}
