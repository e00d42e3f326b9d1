// An invitation ends with its sender's time as a manager.
import test_tabs { css }
import server/scenarios { TestClient, anonymous, checkpoint }
import ./account { joined, mailed_code, signed_in }
import ./main { play }
import ./people { invited }
import ./reset
import ./roles { Role }

with scenarios

// Returns the code in the link.
fn invite(sender: TestClient, name: Str, role: Role) -> Text {
  since = checkpoint()
  sender.send(Server.people.invite(name, "{name}@example.com", role))
  mailed_code(name, since)
}

// Returns false if the link is dead.
fn use_link(code: Str) -> Bool {
  anonymous().send(Server.reset.set_password(code, "a-password")) catch error {
    expect error.kind is :invalid
    return false
  }

  true
}

fn roll(manager: TestClient) -> List<Text> {
  manager.send(Server.people.list()).map(it => "{it.name} {it.role.name}").sorted()
}

test "disabling or demoting a manager withdraws their invitations, and says so" with test_tabs {
  (ending, restoring) = each(("Disable", "Enable"), ("Make clerk", "Make manager"))
  play(() => {
    ((mia, _), admin) = (invited("mia", :manager), signed_in("admin"))
    (max, di) = (invite(mia, "max", :manager), invite(mia, "di", :clerk))
    expect use_link(invite(mia, "ed", :clerk))
    _ = invite(mia, "flo", :clerk)
    flo = invite(admin, "flo", :clerk)

    office = admin.open_tab("/people")
    office.click("Change mia@example.com")
    office.click(ending)
    expect not use_link(max) and not use_link(di)
    expect office.is_visible("2 invitations from mia were withdrawn.")
    expect office.is_visible("flo@example.com")
    expect not office.is_visible("max@example.com") and not office.is_visible("di@example.com")
    expect use_link(flo)

    office.click("Change mia@example.com")
    office.click(restoring)
    expect not use_link(max)
    expect roll(admin) == ["Manager manager", "ed clerk", "flo clerk", "mia manager"]
    expect joined("max").send(Server.account.me()).duties.is_empty()
  })
}
