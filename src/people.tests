import test_tabs { css, open_tab }
import server/scenarios { TestClient, anonymous, becomes_true, checkpoint, kill, start, wait }
import ./account { join_by_form, mailed_code, signed_in }
import ./main { play }
import ./people
import ./reset
import ./roles { Role }

// Returns someone whom the admin has invited, and their account's id.
pub fn invited(name: Str, role: Role = :helper) -> (TestClient, Text) {
  (admin, since) = (signed_in("admin"), checkpoint())
  admin.send(Server.people.invite(name, "{name}@example.com", role))
  anonymous().send(Server.reset.set_password(mailed_code(name, since), "a-password"))
  (signed_in(name), id_of(admin, name))
}

pub fn new_helper(name: Str) -> TestClient { invited(name).0 }
pub fn new_maintainer(name: Str) -> TestClient { invited(name, :maintainer).0 }

pub fn id_of(staff: TestClient, name: Str) -> Text {
  everyone = staff.send(Server.people.list())
  copy (everyone.first_where(it => it.email == "{name}@example.com") else panic("not listed")).id
}

test "an admin invites someone as a maintainer, demotes them, and disables them"
    with scenarios, test_tabs {
  play(() => {
    (office, since) = (signed_in("admin").open_tab("/account"), checkpoint())
    office.click("People")
    office.type("Their name", "ann")
    office.type("Their email", "ann@example.com")
    office.type("Their role", "maintainer")
    office.click("Invite")
    anonymous().send(Server.reset.set_password(mailed_code("ann", since), "a-password"))

    ann = signed_in("ann")
    expect ann.send(Server.people.list()).size == 2
    office.click("Change ann@example.com")
    office.click("Make helper")
    expect ann.send(Server.people.list()) fails e and e.kind is :forbidden
    office.click("Change ann@example.com")
    office.click("Disable")
    expect ann.send(Server.people.list()) fails e and e.kind is :signed_out
  })
}

test "a maintainer can't give a role, or change their equals or an admin" with scenarios {
  play(() => {
    ((ann, _), _) = (invited("ann", :maintainer), invited("bo", :maintainer))
    inviting = Server.people.invite("cy", "cy@example.com", :maintainer)
    expect ann.send(inviting) fails e and e.kind is :forbidden
    for person in ann.send(Server.people.list()) {
      expect ann.send(Server.people.set_disabled(person.id, true)) fails e and e.kind is :forbidden
    }
  })
}

test "an admin can disable another, even the first, but not themselves" with scenarios {
  play(() => {
    ((ann, ann_id), first) = (invited("ann", :admin), signed_in("admin"))
    ann.send(Server.people.set_disabled(id_of(ann, "admin"), true))
    expect first.send(Server.people.list()) fails e and e.kind is :signed_out
    expect ann.send(Server.people.set_disabled(ann_id, true)) fails e and e.kind is :forbidden
  })
}

test "a newcomer waits until a maintainer lets them in" with scenarios, test_tabs {
  play(() => {
    tab = open_tab("/")
    join_by_form(tab, "ann")
    expect tab.is_visible("You're almost in")
    new_maintainer("mo").open_tab("/people").click("Let ann@example.com in")
    expect becomes_true(30s, () => tab.is_visible("Search the library"))
    expect not tab.has_text(css("nav"), "People")
  })
}

test "letting someone in from an old screen doesn't demote them" with scenarios {
  play(() => {
    (mo, mo_id) = invited("mo", :maintainer)
    signed_in("admin").send(Server.people.let_in(mo_id))
    expect mo.send(Server.account.me()).role is :maintainer
  })
}

// ## Invitations that outlast their senders

// Returns the code in the link that's mailed.
fn invite_by(sender: TestClient, name: Str, role: Role = :helper) -> Text {
  since = checkpoint()
  sender.send(Server.people.invite(name, "{name}@example.com", role))
  mailed_code(name, since)
}

fn gets_in(name: Str, code: Str) -> Bool {
  _ = anonymous().post_call(Server.reset.set_password(code, "a-password"))
  anonymous().post_call(Server.account.sign_in("{name}@example.com", "a-password")).status() == 200
}

fn is_mailed_a_reset(name: Str) -> Bool {
  wait(15m)  // No link is sent soon after another.
  since = checkpoint()
  anonymous().send(Server.reset.send_link("{name}@example.com"))
  becomes_true(1m, () => not since.outgoing_calls("MAIL {name}@example.com").is_empty())
}

test "disabling an admin withdraws the invitations that she last sent, for good"
    with scenarios, test_tabs {
  play(() => {
    ((ada, ada_id), (al, _)) = (invited("ada", :admin), invited("al", :admin))
    (xis, first_yus) = (invite_by(ada, "xi", :admin), invite_by(ada, "yu"))
    expect gets_in("zoe", invite_by(ada, "zoe"))
    yus = invite_by(al, "yu")
    kill()
    start([])

    tab = al.open_tab("/people")
    for is_disabled in [true, false] {
      al.send(Server.people.set_disabled(ada_id, is_disabled))
      expect not gets_in("xi", xis) and not is_mailed_a_reset("xi")
      expect not tab.is_visible("xi@example.com") and tab.is_visible("yu@example.com")
    }

    expect signed_in("zoe").send(Server.account.me()).role is :helper
    expect not gets_in("yu", first_yus) and gets_in("yu", yus)
  })
}

test "demoting someone withdraws his invitations, and promoting doesn't" with scenarios {
  play(() => {
    ((mo, mo_id), (mel, mel_id)) = (invited("mo", :maintainer), invited("mel", :maintainer))
    (xis, yus, al) = (invite_by(mo, "xi"), invite_by(mel, "yu"), invited("al", :admin).0)
    al.send(Server.people.set_role(mo_id, :helper))
    al.send(Server.people.set_role(mel_id, :admin))
    expect not gets_in("xi", xis) and gets_in("yu", yus)
  })
}
