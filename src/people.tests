import calls { Edit }
import tasks
import test_tabs { css, open_tab }
import server/scenarios {
  TestClient, anonymous, as_user, becomes_true, checkpoint, kill, start, wait,
}
import ./account
import ./helpers { id_of, invited, join_by_form, mailed_code, new_maintainer, signed_in }
import ./main { play }
import ./people
import ./reset
import ./roles { Role }

test "an admin invites someone as a maintainer, demotes them, and disables them"
    with scenarios, test_tabs {
  play(() => {
    (office, since) = (signed_in("admin").open_tab("/account"), checkpoint())
    office.click("People")
    office.type("Their name", "ann")
    office.type("Their email", "ann@example.com")
    office.type("Their role", "maintainer")
    office.click("Invite")
    anonymous().send(Server.reset.set_password(mailed_code("ann", since), "a-password"))

    ann = signed_in("ann")
    expect ann.send(Server.people.list()).size == 2
    office.click("Change ann@example.com")
    office.click("Make helper")
    expect ann.send(Server.people.list()) fails e and e.kind is :forbidden
    office.click("Change ann@example.com")
    office.click("Disable")
    expect ann.send(Server.people.list()) fails e and e.kind is :signed_out
  })
}

test "a maintainer can't give a role, or change their equals or an admin" with scenarios {
  play(() => {
    ((ann, _), _) = (invited("ann", :maintainer), invited("bo", :maintainer))
    inviting = Server.people.invite("cy", "cy@example.com", :maintainer)
    expect ann.send(inviting) fails e and e.kind is :forbidden
    for person in ann.send(Server.people.list()) {
      expect ann.send(Server.people.set_disabled(person.id, true)) fails e and e.kind is :forbidden
    }
  })
}

test "an admin can disable another, even the first, but not themselves" with scenarios {
  play(() => {
    ((ann, ann_id), first) = (invited("ann", :admin), signed_in("admin"))
    ann.send(Server.people.set_disabled(id_of(ann, "admin"), true))
    expect first.send(Server.people.list()) fails e and e.kind is :signed_out
    expect ann.send(Server.people.set_disabled(ann_id, true)) fails e and e.kind is :forbidden
  })
}

test "a newcomer waits until a maintainer lets them in" with scenarios, test_tabs {
  play(() => {
    tab = open_tab("/")
    join_by_form(tab, "ann")
    expect tab.is_visible("You're almost in")
    new_maintainer("mo").open_tab("/people").click("Let ann@example.com in")
    expect becomes_true(30s, () => tab.is_visible("Search the library"))
    expect not tab.has_text(css("nav"), "People")
  })
}

test "letting someone in from an old screen doesn't demote them" with scenarios {
  play(() => {
    (mo, mo_id) = invited("mo", :maintainer)
    signed_in("admin").send(Server.people.let_in(mo_id))
    expect mo.send(Server.account.me()).role is :maintainer
  })
}

// ## Invitations that outlast their senders

// Returns the code in the link that's mailed.
fn invite_by(sender: TestClient, name: Str, role: Role = :helper) -> Text {
  since = checkpoint()
  sender.send(Server.people.invite(name, "{name}@example.com", role))
  mailed_code(name, since)
}

fn gets_in(name: Str, code: Str) -> Bool {
  _ = anonymous().post_call(Server.reset.set_password(code, "a-password"))
  anonymous().post_call(Server.account.sign_in("{name}@example.com", "a-password")).status() == 200
}

fn is_mailed_a_reset(name: Str) -> Bool {
  wait(15m)  // No link is sent soon after another.
  since = checkpoint()
  anonymous().send(Server.reset.send_link("{name}@example.com"))
  becomes_true(1m, () => not since.outgoing_calls("MAIL {name}@example.com").is_empty())
}

test "disabling an admin withdraws the invitations that she last sent, for good"
    with scenarios, test_tabs {
  play(() => {
    ((ada, ada_id), (al, _)) = (invited("ada", :admin), invited("al", :admin))
    (xis, first_yus) = (invite_by(ada, "xi", :admin), invite_by(ada, "yu"))
    expect gets_in("zoe", invite_by(ada, "zoe"))
    yus = invite_by(al, "yu")
    kill()
    start([])

    tab = al.open_tab("/people")
    expect tab.texts(css("li:has(.sender) small"))
      == ["xi@example.com", "Invited by ada", "yu@example.com", "Invited by al"]
    for is_disabled in [true, false] {
      al.send(Server.people.set_disabled(ada_id, is_disabled))
      expect not gets_in("xi", xis) and not is_mailed_a_reset("xi")
      expect not tab.is_visible("xi@example.com") and tab.is_visible("yu@example.com")
    }

    expect signed_in("zoe").send(Server.account.me()).role is :helper
    expect not gets_in("yu", first_yus) and gets_in("yu", yus)
  })
}

test "a withdrawn invitation's link is refused, and its address can be invited again"
    with scenarios, test_tabs {
  play(() => {
    mo = new_maintainer("mo")
    first = invite_by(mo, "xi")
    tab = mo.open_tab("/people")
    tab.click("Change xi@example.com")
    tab.click("Withdraw invitation")
    expect not tab.is_visible("xi@example.com") and not gets_in("xi", first)
    expect gets_in("xi", invite_by(mo, "xi"))
  })
}

test "a sender can't pass for someone else by taking his name" with scenarios {
  play(() => {
    (ada, al) = (invited("ada", :admin).0, invited("al", :admin).0)
    _ = invite_by(ada, "xi", :admin)
    _ = ada.send(Server.account.rename(Edit.of(ada.send(Server.account.me()).name, "al")))
    expect al.send(Server.people.list()).filter_map(it => copy it.invited_by)
      == ["al (ada@example.com)"]
  })
}

test "demoting someone withdraws his invitations, and promoting doesn't" with scenarios {
  play(() => {
    ((mo, mo_id), (mel, mel_id)) = (invited("mo", :maintainer), invited("mel", :maintainer))
    (xis, yus, al) = (invite_by(mo, "xi"), invite_by(mel, "yu"), invited("al", :admin).0)
    al.send(Server.people.set_role(mo_id, :helper))
    al.send(Server.people.set_role(mel_id, :admin))
    expect not gets_in("xi", xis) and gets_in("yu", yus)
  })
}

test "an invitation that's sent just as its sender is disabled or demoted doesn't last"
    with scenarios {
  play(() => {
    ((ada, ada_id), al) = (invited("ada", :admin), signed_in("admin"))
    is_demoted = each(false, true)
    simulate(only: [], () => {
      _ = tasks.map_index(3, i => match i {
        0 => ada.post_call(Server.people.invite("xi", "xi@example.com", :admin))
        1 if is_demoted => al.post_call(Server.people.set_role(ada_id, :helper))
        1 => al.post_call(Server.people.set_disabled(ada_id, true))
        else => ada.post_call(Server.people.invite("yu", "yu@example.com", :helper))
      })
    })

    expect not al.send(Server.people.list()).any(it => it.is_invited)
  })
}

// Ada starts as an admin and Mo as a maintainer. The others can send invitations once they're in.
type Who = ada | mo | xi | yu

type Move =
  | invite(sender: Who, invitee: Who, role: Role)
  | accept(Who)
  | withdraw(Who)
  | set_role(Who, Role)
  | set_disabled(Who, Bool)
  | restart

type Moves = List<Move> where it.size <= 10

// What the test expects of an account. It has a `sender` until it's accepted, and a `code` while
// its link should work.
data Expected { id: Text, role: Role, sender: Who? = none, code: Text? = none }

fn make_move(edit accounts: Map<Who, Expected>, admin: TestClient, move: Move) {
  match move {
    :invite(sender, invitee, role) => {
      login =
        anonymous().post_call(Server.account.sign_in("{sender.name}@example.com", "a-password"))
      if login.status() != 200 { return }
      code = invite_by(as_user(sender.name).with_login(login), invitee.name, role) catch _ {
        return
      }

      accounts[invitee] = Expected { id: id_of(admin, invitee.name), role, sender, code }
    }
    :accept(who) => if edit accounts.get(who) is some(found) and found.code.take() is some(code) {
      expect gets_in(who.name, code)
      found.sender = none
    }
    :withdraw(who) => if accounts.get(who) is some(found) and found.sender is not none {
      admin.send(Server.people.withdraw(found.id))
      _ = accounts.swap_remove(who)
    }
    :set_role(who, role) => if accounts.get(who) is some(was) {
      admin.send(Server.people.set_role(was.id, role))
      is_demoted = Int(role) < Int(was.role)
      accounts[who] = Expected { ..was, role }
      if is_demoted { accounts.retain((_, it) => it.sender != who) }
    }
    :set_disabled(who, is_disabled) => if accounts.get(who) is some(was) {
      admin.send(Server.people.set_disabled(was.id, is_disabled))
      if not is_disabled { return }
      accounts[who] = Expected { ..was, code: none }
      accounts.retain((_, it) => it.sender != who)
    }
    :restart => {
      kill()
      start([])
    }
  }
}

test "an invitation works just until its sender is disabled or demoted" (moves: Moves)
    with scenarios {
  set_time_limit(5m)
  play(() => {
    admin = signed_in("admin")
    var accounts = Map<Who, Expected>(), links = Map<Text, Who>()
    for (who, role) in [(Who.ada, Role.admin), (:mo, :maintainer)] {
      accounts[who] = Expected { id: invited(who.name, role).1, role }
    }

    opening: List<Move> = [:invite(:ada, :xi, :admin), :invite(:mo, :yu, :helper)]
    for move in opening + moves {
      make_move(edit accounts, admin, move)
      for who, it in accounts {
        if it.code is some(code) { links[code] = who }
      }

      listed = admin.send(Server.people.list()).filter(it => it.email != "admin@example.com")
      expect listed.map(it => (copy it.id, it.is_invited)).sorted()
        == accounts.map((_, it) => (copy it.id, it.sender is not none)).sorted()
    }

    for code, who in links {
      reply = anonymous().post_call(Server.reset.set_password(code, "a-password"))
      expect (reply.status() == 200) == (accounts.get(who)?.code == code)
    }
  })
}
