import test_tabs
import server/scenarios { TestClient, anonymous, checkpoint }
import ./account { joined, mailed_code, signed_in }
import ./main { play }
import ./people
import ./reset
import ./roles { Duty, Role }

// Returns someone whom the first manager has invited, and their account's id.
pub fn invited(name: Str, role: Role = :owner) -> (TestClient, Text) {
  admin = signed_in("admin")
  expect use_link(invite_by(admin, name, role))
  (signed_in(name), id_of(admin, name.lower_ascii()))
}

// Returns the code in the link.
pub fn invite_by(sender: TestClient, name: Str, role: Role) -> Text {
  since = checkpoint()
  sender.send(Server.people.invite(name, "{name}@example.com", role))
  mailed_code(name, since)
}

// Returns false if the link is dead.
pub fn use_link(code: Str) -> Bool {
  anonymous().send(Server.reset.set_password(code, "a-password")) catch error {
    expect error.kind is :invalid
    return false
  }

  true
}

pub fn id_of(staff: TestClient, name: Str) -> Text {
  everyone = staff.send(Server.people.list())
  copy (everyone.first_where(it => it.email == "{name}@example.com") else panic("not listed")).id
}

test "a manager invites another, demotes them, and disables them" with scenarios, test_tabs {
  play(() => {
    (office, since) = (signed_in("admin").open_tab("/account"), checkpoint())
    office.click("People")
    office.click("Invite someone")
    office.type("Their name", "ann")
    office.type("Their email", "ann@example.com")
    office.type("Their role", "manager")
    office.click("Invite")
    anonymous().send(Server.reset.set_password(mailed_code("ann", since), "a-password"))

    ann = signed_in("ann")
    expect ann.send(Server.people.list()).size == 2
    office.click("Change ann@example.com")
    office.click("Make owner")
    expect ann.send(Server.people.list()) fails e and e.kind is :forbidden
    office.click("Change ann@example.com")
    office.click("Disable")
    expect ann.send(Server.people.list()) fails e and e.kind is :signed_out
  })
}

test "nobody but a manager can list, invite or change people" with scenarios {
  play(() => {
    ((ann, _), (_, bo_id)) = (invited("ann", each(:owner, :technician, :clerk)), invited("bo"))
    expect ann.send(Server.people.list()) fails e and e.kind is :forbidden
    expect ann.send(Server.people.invite("cy", "cy@example.com", :owner)) fails e
      and e.kind is :forbidden
    expect ann.send(Server.people.set_role(bo_id, :technician)) fails e and e.kind is :forbidden
    expect ann.send(Server.people.set_disabled(bo_id, true)) fails e and e.kind is :forbidden
    admin = signed_in("admin")
    _ = invite_by(admin, "di", :owner)
    expect ann.send(Server.people.withdraw(id_of(admin, "di"))) fails e and e.kind is :forbidden
  })
}

test "a manager can disable another, even the first, but not themselves" with scenarios {
  play(() => {
    ((ann, ann_id), first) = (invited("ann", :manager), signed_in("admin"))
    _ = ann.send(Server.people.set_disabled(id_of(ann, "admin"), true))
    expect first.send(Server.people.list()) fails e and e.kind is :signed_out
    expect ann.send(Server.people.set_disabled(ann_id, true)) fails e and e.kind is :forbidden
  })
}

test "a withdrawn invitation's link is dead, and its address is free to join with no role"
    with scenarios, test_tabs {
  play(() => {
    admin = signed_in("admin")
    code = invite_by(admin, "ann", :manager)
    office = admin.open_tab("/people")
    expect office.is_visible("Invited")
    office.click("Change ann@example.com")
    office.click("Withdraw the invitation")
    expect not office.is_visible("ann@example.com")

    using_link = Server.reset.set_password(code, "another-password")
    expect anonymous().send(using_link) fails e and e.kind is :invalid
    expect joined("ann").send(Server.account.me()).duties.is_empty()
    expect anonymous().send(using_link) fails e and e.kind is :invalid
  })
}

test "an invitation that has been accepted can't be withdrawn" with scenarios {
  play(() => {
    (ann, id) = invited("ann", :clerk)
    expect signed_in("admin").post_call(Server.people.withdraw(id)).status() == 409
    me = ann.send(Server.account.me())
    expect me.name == "ann" and me.email == "ann@example.com" and me.duties == [:serve, :sell]
  })
}

test "a second invitation replaces the first one's link and role" with scenarios {
  play(() => {
    admin = signed_in("admin")
    first_code = invite_by(admin, "ann", :manager)
    second_code = invite_by(admin, each("ann", "ANN"), :technician)
    expect admin.send(Server.people.list()).count(it => it.email == "ann@example.com") == 1
    expect anonymous().send(Server.reset.set_password(first_code, "a-password")) fails e
      and e.kind is :invalid
    anonymous().send(Server.reset.set_password(second_code, "a-password"))
    expect signed_in("ann").send(Server.account.me()).duties == [:serve, :repair]
  })
}

// The search in access.tests can't get these to save, since it can't follow an id or a mailed code.
type AccountStep = give_role(Role) | disable | enable | withdraw | use_link
type AccountSteps = List<AccountStep> where it.size <= 8

test "an invitee has just the last role given, while they're neither withdrawn nor disabled" (
  steps: AccountSteps,
) with scenarios {
  set_time_limit(5m)
  play(() => {
    admin = signed_in("admin")
    code = invite_by(admin, "ann", :clerk)
    id = id_of(admin, "ann")
    var role = Role.clerk
    var is_listed = true
    var has_link = true
    var has_joined = false
    var is_disabled = false
    for step in steps {
      (reply, should_succeed) = match step {
        :give_role(given) => (admin.post_call(Server.people.set_role(id, given)), is_listed)
        :disable | :enable =>
          (admin.post_call(Server.people.set_disabled(id, step is :disable)), is_listed)
        :withdraw => (admin.post_call(Server.people.withdraw(id)), is_listed and not has_joined)
        :use_link =>
          (anonymous().post_call(Server.reset.set_password(code, "a-password")), has_link)
      }

      expect if should_succeed { reply.status() == 200 } else { 400 <= reply.status() < 500 }
      if not should_succeed { continue }
      match step {
        :give_role(given) => role = given
        :disable => (is_disabled, has_link) = (true, false)
        :enable => is_disabled = false
        :withdraw => (is_listed, has_link) = (false, false)
        :use_link => (has_joined, has_link) = (true, false)
      }
    }

    if has_joined and not is_disabled {
      expect signed_in("ann").send(Server.account.me()).duties
        == Duty.all.filter(duty => roles.may(role.rank(), duty))
    } else {
      expect anonymous().send(Server.account.sign_in("ann@example.com", "a-password")) fails _
    }
  })
}
