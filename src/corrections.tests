import tasks
import server/scenarios { TestClient }
import ./main { play }
import ./marking { add_fixed_answer, take_back }
import ./people { new_helper, new_maintainer }
import ./uses { send_to }

with scenarios

pub fn to_correct(person: TestClient) -> List<Text> {
  person.send(Server.corrections.mine()).map(listed => copy listed.reference)
}

pub fn first_due(person: TestClient) -> Seen<Due> {
  Seen.of(person.send(Server.corrections.mine())[0].due)
}

pub fn tick_first(person: TestClient) -> Text {
  person.send(Server.corrections.follow_up(first_due(person)))
}

// Ann has sent version 1 of an answer to #41, and Mo has marked it.
pub fn set_up_correction() -> (TestClient, TestClient, Text) {
  (ann, mo) = (new_helper("ann"), new_maintainer("mo"))
  id = add_fixed_answer(mo)
  _ = send_to(ann, "#41", id)
  take_back(mo, id, 1, "Don't delete it.")
  (ann, mo, id)
}

test "a follow-up doesn't cover a version that's marked later" {
  play(() => {
    (ann, mo, _) = set_up_correction()
    other = add_fixed_answer(mo, "Full disk")
    _ = send_to(ann, "#41", other)
    _ = tick_first(ann)
    expect to_correct(ann).is_empty()
    take_back(mo, other, 1, "That frees nothing.")
    expect first_due(ann).value.corrections.map(it => copy it.text) == ["That frees nothing."]
  })
}

test "a follow-up doesn't cover bad advice that's sent after it" {
  play(() => {
    (ann, _, id) = set_up_correction()
    _ = tick_first(ann)
    bo = new_helper("bo")
    _ = send_to(bo, "#41", id)
    expect to_correct(bo) == ["#41"] and to_correct(ann).is_empty()
  })
}

test "a tick from an old screen doesn't clear a correction that wasn't on it" {
  play(() => {
    (ann, mo, id) = set_up_correction()
    (bo, other) = (new_helper("bo"), add_fixed_answer(mo, "Full disk"))
    _ = send_to(bo, "#41", other)
    seen = first_due(ann)
    match each(0..3) {
      0 => take_back(mo, other, 1, "That frees nothing.")
      1 => _ = mo.send(
        Server.marking.reword(id, 1, calls.Edit.of("Don't delete it.", "Restore it."), false)
      )
      else => _ = send_to(bo, "#41", id)
    }

    expect ann.send(Server.corrections.follow_up(seen)) fails e
      and e.message.contains("Read it again")
    expect to_correct(ann) == ["#41"]
  })
}

test "of several helpers who tick one conversation at once, one succeeds for them all" {
  play(() => {
    (ann, _, id) = set_up_correction()
    team = [ann, new_helper("bo"), new_helper("cy")]
    for person in team[1..] { _ = send_to(person, "#41", id) }
    ticking = Server.corrections.follow_up(first_due(team[0]))
    simulate(only: [], () => {
      replies = tasks.map_index(team.size, i => team[i].post_call(ticking))
      expect replies.count(reply => reply.status() == 200) == 1
      expect replies.count(reply => reply.contains("no longer needs correcting")) == 2
    })

    for person in team { expect to_correct(person).is_empty() }
  })
}

test "a use that races with its version's mark is listed, whichever comes first" {
  play(() => {
    (ann, mo) = (new_helper("ann"), new_maintainer("mo"))
    id = add_fixed_answer(mo)
    simulate(only: [], () => {
      _ = tasks.map_index(2, i => {
        if i == 0 { _ = send_to(ann, "#41", id) } else { take_back(mo, id, 1, "Don't.") }
      })
    })

    expect to_correct(ann) == ["#41"]
  })
}

test "a tick is saved once, even if the server crashes or its disk fails" {
  play(() => {
    (ann, _, _) = set_up_correction()
    ticking = Server.corrections.follow_up(first_due(ann))
    same_call = ann.with_header("idempotency-key", "tick")
    _ = simulate(() => same_call.post_call(ticking))
    follow_up_id = same_call.send(ticking)
    expect to_correct(ann).is_empty()
    ann.send(Server.corrections.undo(follow_up_id))
    expect to_correct(ann) == ["#41"]
  })
}

test "a helper who sent nothing to a conversation can't tick it, or undo a tick" {
  play(() => {
    (ann, mo, id) = set_up_correction()
    (bo, ticking) = (new_helper("bo"), Server.corrections.follow_up(first_due(ann)))
    expect bo.send(ticking) fails e and e.kind is :not_found
    bo.send(Server.uses.strike_out(send_to(bo, "#41", id).use_id))
    expect bo.send(ticking) fails e and e.kind is :forbidden

    undoing = Server.corrections.undo(ann.send(ticking))
    expect bo.send(undoing) fails e and e.kind is :not_found
    mo.send(undoing)
    expect to_correct(ann) == ["#41"]
  })
}
