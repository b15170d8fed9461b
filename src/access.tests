import calls { Edit, Seen }
import server/access_test { Customer }
import server/scenarios { TestClient, anonymous, checkpoint, wait }
import server/two_worlds
import ./batches
import ./conversations
import ./corrections
import ./cover
import ./handovers
import ./helpers {
  Scene, add_answer, add_fixed_answer, ask_about, first_due, hand_to, invited, joined,
  mark_misleading, new_helper, new_maintainer, rewrite, send_to, set_up_correction, signed_in,
  tick_first,
}
import ./main { play }
import ./marking
import ./people
import ./references
import ./uses
import ./writing { Content }

// This fails if a user can see or change what's another's, or use what's only for maintainers. It
// finds each export by itself. What the team is meant to share is listed here.
test "each route keeps users apart" with scenarios {
  set_time_limit(5m)
  access_test.run(play, set_up_users, [
    :shared("/_calls/account/join"),
    :shared("/_calls/reset/*"),
    :shared("/_calls/library/*"),
    :shared("/_calls/answers/one"),
    :shared_input("POST /_calls/uses/record", "answer_id"),
  ])
}

// The test above lets a `:shared` route send anything. This one plays a scene twice, changing only
// a secret, and fails if any route then sends an outsider something different.
test "only maintainers can tell what a member's email address is" with scenarios {
  set_time_limit(5m)
  two_worlds.run(play, worlds => {
    (admin, (bo, _)) = (signed_in("admin"), invited("bo"))
    _ = worlds.secretly_either(
      owner: admin,
      outsiders: [bo, anonymous()],
      () => admin.post_call(Server.people.invite("Ann", "ann@example.com", :helper)),
      () => admin.post_call(Server.people.invite("Ann", "amy@example.com", :helper)),
    )

    expect bo.send(Server.handovers.take_back("", Seen.of(1))) fails e and e.kind is :forbidden
  })
}

// The writes that two_worlds makes up would record a use with the secret itself, and a helper who
// has a reference is meant to see what else was sent there. So Bo records his uses in the scene,
// where each reply is compared too.
test "a helper can't tell where another helper sent an answer" with scenarios {
  set_time_limit(5m)
  two_worlds.run(
    play,
    worlds => {
      Scene { ann, bo, id, .. } = set_up_correction()
      _ = send_to(bo, "#41", id)
      _ = worlds.secretly_either(
        owner: ann,
        outsiders: [bo, joined("mal"), anonymous()],
        () => ann.post_call(Server.uses.record(id, 1, "Mail from Zoe")),
        () => ann.post_call(Server.uses.record(id, 1, "Mail from Yan")),
      )

      expect send_to(bo, "#41", id).is_misleading and not send_to(bo, "#42", id, 2).is_misleading
      expect send_to(bo, "Mail from Zoe", id, 3) fails e and e.kind is :not_found
    },
    except: ["POST /_calls/uses/record"],
  )
}

// Both links lead to one conversation, so here no route has to be left out.
test "a helper who joins a conversation can't tell what link another helper gave for it"
    with scenarios {
  set_time_limit(5m)
  two_worlds.run(play, worlds => {
    Scene { ann, bo, id, .. } = set_up_correction()
    _ = worlds.secretly_either(
      owner: ann,
      outsiders: [bo],
      () => ann.post_call(Server.uses.record(id, 1, "https://code.example/issues/7#note_1")),
      () => ann.post_call(Server.uses.record(id, 1, "https://code.example/issues/7#note_2")),
    )

    _ = send_to(bo, "https://code.example/issues/7", id)
    expect first_due(bo).value.corrections[0].sendings.map(it => copy it.sender) == ["ann", "bo"]
    expect bo.send(Server.batches.for_version(id, 1)).tasks.map(it => copy it.reference)
      == ["https://code.example/issues/7"]
  })
}

// Cy is handed the link's conversation, and neither the other form of that link nor #41.
test "a taker can't tell what other link was given for her conversation" with scenarios {
  set_time_limit(5m)
  two_worlds.run(play, worlds => {
    Scene { ann, bo, mo, id } = set_up_correction()
    cy = new_helper("cy")
    _ = send_to(ann, "https://code.example/9#issuecomment-5", id)
    _ = worlds.secretly_either(
      owner: bo,
      outsiders: [cy],
      () => bo.post_call(Server.uses.record(id, 1, "http://www.code.example/9/")),
      () => bo.post_call(Server.uses.record(id, 1, "http://www.code.example/9#note_1")),
    )

    hand_to(mo, "cy", only: ["https://code.example/9"])
    expect cy.send(Server.corrections.mine()).map(it => copy it.reference)
      == ["https://code.example/9#issuecomment-5"]
    expect cy.send(Server.batches.for_version(id, 1)).tasks == cy.send(Server.corrections.mine())
  })
}

// A helper who records a use in #41 is meant to read its reasons, so that write is left out.
test "a helper can't tell what reason was given in a conversation that she has no part in"
    with scenarios {
  set_time_limit(5m)
  two_worlds.run(
    play,
    worlds => {
      Scene { ann, bo, mo, id } = set_up_correction()
      _ = send_to(ann, "#42", id)
      hand_to(mo, "bo", only: ["#42"])
      _ = worlds.secretly_either(
        owner: ann,
        outsiders: [bo, anonymous()],
        () => ann.post_call(Server.cover.ask(references.conversation_id("#41"), "Zoe blocked me")),
        () => ann.post_call(Server.cover.ask(references.conversation_id("#41"), "Yan blocked me")),
      )

      ask_about(bo, "#42")
    },
    except: ["POST /_calls/uses/record"],
  )
}

test "a reference or a reason never reaches the log or a mail" with scenarios {
  play(() => {
    (ann, mo, since) = (new_helper("ann"), new_maintainer("mo"), checkpoint())
    id = add_fixed_answer(mo)
    _ = send_to(ann, "Mail from Zoe", id)
    mark_misleading(mo, id, 1, "Don't.")
    wait(1m)
    ask_about(ann, "Mail from Zoe", "Zoe blocked me")
    wait(1m)
    hand_to(mo, "mo")
    wait(1m)
    _ = tick_first(mo)
    expect since.outgoing_calls("MAIL ann@example.com").size == 1
    expect since.outgoing_calls("MAIL mo@example.com").size == 2
    expect since.places_reached("Zoe").is_empty()
  })
}

// List what a lower role may use after `except`, so that a route that's added later is refused too.
const only_for_admins = """
  /_calls/people/* except /_calls/people/list /_calls/people/invite /_calls/people/withdraw
  /_calls/people/set_disabled /_calls/people/let_in
  """

const only_for_the_team = """
  /_calls/* except /_calls/account/* /_calls/reset/* /_calls/session /_calls/sign_out
  """

// This is called for each of two users, on one server. If the test can't make an export work, it
// prints a line to add here, and a release waits for that.
fn set_up_users(name: Str) -> Customer {
  (user, signed_out, admin) = (new_helper(name), joined("old-{name}"), signed_in("admin"))
  expect signed_out.post("/_calls/sign_out", "").status() == 204
  ((maintainer, _), (leaver, leaver_id)) =
    (invited("maintainer-{name}", :maintainer), invited("left-{name}", :maintainer))
  newcomer = joined("new-{name}")
  add_corrections(name, user, maintainer)
  mark_in_pairs(maintainer)
  Customer {
    people: [user],
    staff: [copy admin, copy maintainer],  // They may see every user's data.
    staff_only: [
      "/_calls/people/*", "/_calls/marking/*", "/_calls/handovers/*", "/_calls/progress/*",
    ],
    refused: [
      (signed_out, "/_calls/account/me"),
      (newcomer, only_for_the_team),
      (maintainer, only_for_admins),
    ],
    leavers: [(leaver, admin.new_call(Server.people.set_disabled(leaver_id, true)))],
  }
}

// Gives a helper one conversation that she has followed up, and one that she still has to.
fn add_corrections(name: Str, user: TestClient, maintainer: TestClient) {
  id = add_answer(user, "Slow build", "Wait.")
  for number in 1..=2 { _ = send_to(user, "{name}'s ticket {number}", id) }
  saved = maintainer.send(Server.writing.content_to_fix(id))
  fix = Edit.of(saved, Content { ..saved, text: "Upgrade." })
  _ = maintainer.send(Server.writing.revise(id, fix, "", [1], "Don't wait."))
  _ = tick_first(user)
  ask_about(user, "{name}'s ticket 2")
  _ = user.send(Server.conversations.reference_of(references.conversation_id("{name}'s ticket 2")))
}

// The test can't make up a call that marks two versions at once, so this shows it both kinds.
fn mark_in_pairs(maintainer: TestClient) {
  id = add_answer(maintainer, "Full disk", "Try 1.")
  for number in 2..=5 { rewrite(maintainer, id, "Try {number}.") }
  maintainer.send(Server.marking.mark(id, [1, 2], "Don't."))
  saved = maintainer.send(Server.writing.content_to_fix(id))
  _ = maintainer.send(Server.writing.revise(id, Edit.of(saved, saved), "", [3, 4], "Don't."))
}
