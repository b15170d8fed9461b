import calls { Edit }
import server/scenarios { checkpoint, last_as_reply, wait }
import ./corrections { set_up_correction }
import ./main { play }
import ./marking { add_fixed_answer }
import ./people { invited, new_helper, new_maintainer }
import ./uses { send_to }
import ./writing { rewrite }

with scenarios

test "each helper who sent a marked version gets one mail, unless she has left" {
  play(() => {
    (ann, bo, (cy, cy_id), mo) =
      (new_helper("ann"), new_helper("bo"), invited("cy"), new_maintainer("mo"))
    id = add_fixed_answer(mo)
    rewrite(mo, id, "Upgrade.")
    _ = send_to(ann, "#41", id, 1)
    _ = send_to(ann, "#42", id, 2)
    _ = send_to(bo, "#43", id, 3)
    _ = send_to(cy, "#44", id, 1)
    mo.send(Server.people.set_disabled(cy_id, true))

    since = checkpoint()
    mo.send(Server.marking.mark(id, [1, 2], "Don't."))
    wait(1m)
    to_ann = since.outgoing_calls("MAIL ann@example.com")
    expect to_ann.size == 1 and last_as_reply(to_ann).contains("You have 2 conversations")
    expect last_as_reply(to_ann).contains("https://app.example/corrections")
    for name in ["bo", "cy"] {
      expect since.outgoing_calls("MAIL {name}@example.com").is_empty()
    }
  })
}

test "rewording a correction sends mail only if the version is marked again" {
  play(() => {
    ((_, mo, id), marks_again) = (set_up_correction(), each(false, true))
    wait(1m)
    since = checkpoint()
    _ = mo.send(
      Server.marking.reword(id, 1, Edit.of("Don't delete it.", "Restore it."), marks_again)
    )
    wait(1m)
    expect since.outgoing_calls("MAIL ann@example.com").is_empty() != marks_again
  })
}
