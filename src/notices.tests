import calls { Edit, Seen }
import server/scenarios { Checkpoint, checkpoint, last_as_reply, set_peer, wait }
import ./corrections
import ./helpers {
  Scene, add_fixed_answer, ask_about, first_due, hand_to, invited, mailed, mark_misleading,
  new_helper, new_maintainer, quiet_point, remove_mark, reword_correction, rewrite, send_to,
  set_up_correction, signed_in, tick_first, withdraw_from,
}
import ./main { play }
import ./marking
import ./people
import ./uses

with scenarios

test "each helper who sent a marked version gets one mail, unless she has left" {
  play(() => {
    (ann, bo, (cy, cy_id), mo) =
      (new_helper("ann"), new_helper("bo"), invited("cy"), new_maintainer("mo"))
    id = add_fixed_answer(mo)
    rewrite(mo, id, "Upgrade.")
    _ = send_to(ann, "#41", id, 1)
    _ = send_to(ann, "#42", id, 2)
    _ = send_to(bo, "#43", id, 3)
    _ = send_to(cy, "#44", id, 1)
    mo.send(Server.people.set_disabled(cy_id, true))

    since = checkpoint()
    mo.send(Server.marking.mark(id, [1, 2], "Don't."))
    wait(1m)
    to_ann = since.outgoing_calls("MAIL ann@example.com")
    expect to_ann.size == 1 and last_as_reply(to_ann).contains("You have 2 conversations")
    expect last_as_reply(to_ann).contains("https://app.example/corrections")
    for name in ["bo", "cy"] {
      expect since.outgoing_calls("MAIL {name}@example.com").is_empty()
    }
  })
}

test "rewording a correction sends mail only if the version is marked again" {
  play(() => {
    Scene { mo, id, .. } = set_up_correction()
    marks_again = each(false, true)
    wait(1m)
    since = checkpoint()
    reword_correction(mo, id, 1, "Restore it.", marks_again: marks_again)
    wait(1m)
    expect since.outgoing_calls("MAIL ann@example.com").is_empty() != marks_again
  })
}

// Bo's mail shows that the queue did run once the relay was back.
test "a mail that was held up is skipped if her list has emptied, and otherwise counts it afresh" {
  play(() => {
    (ann, bo, mo) = (new_helper("ann"), new_helper("bo"), new_maintainer("mo"))
    (id, other) = (add_fixed_answer(mo), add_fixed_answer(mo, "Full disk"))
    receipt = send_to(ann, "#41", id)
    for number in 42..=43 { _ = send_to(bo, "#{number}", other) }

    since = checkpoint()
    set_peer("smtp", :down)
    mark_misleading(mo, id, 1, "Don't.")
    mark_misleading(mo, other, 1, "That frees nothing.")
    wait(1m)
    _ = tick_first(bo)
    match each(0..4) {
      0 => _ = tick_first(ann)
      1 => _ = mo.send(Server.corrections.follow_up(first_due(ann)))
      2 => _ = ann.send(Server.uses.strike_out(receipt.use_id))
      else => remove_mark(mo, id, 1)
    }

    set_peer("smtp", :ok)
    wait(30m)
    expect since.outgoing_calls("MAIL ann@example.com").is_empty()
    to_bo = since.outgoing_calls("MAIL bo@example.com")
    expect to_bo.size == 1 and last_as_reply(to_bo).contains("You have 1 conversation to")
  })
}

test "she's still told if mail was down for days" {
  play(() => {
    (ann, mo) = (new_helper("ann"), new_maintainer("mo"))
    id = add_fixed_answer(mo)
    _ = send_to(ann, "#41", id)
    since = checkpoint()
    set_peer("smtp", :down)
    mark_misleading(mo, id, 1, "Don't.")
    wait(80h)
    set_peer("smtp", :ok)
    wait(30m)
    expect since.outgoing_calls("MAIL ann@example.com").size == 1
  })
}

test "a taker gets one mail, and then the mail for whatever the handover covers" {
  play(() => {
    Scene { ann, bo, mo, id } = set_up_correction()
    cy = new_helper("cy")
    other = add_fixed_answer(mo, "Full disk")
    _ = send_to(ann, "#41", other)
    _ = send_to(ann, "#42", id)
    var since = quiet_point()
    hand_to(mo, "bo")
    expect mailed(since) == ["bo"]
    mail = last_as_reply(since.outgoing_calls("MAIL bo@example.com"))
    expect mail.contains("You have 2 conversations")
      and mail.contains("https://app.example/corrections")
    expect since.places_reached("handed to you").size == 1 and not mail.contains("#4")

    // Ann's list isn't empty, so nothing else would hold back a mail to her.
    _ = send_to(ann, "#43", id)
    _ = send_to(cy, "#41", other)
    since = checkpoint()
    mark_misleading(mo, other, 1, "That frees nothing.")
    expect mailed(since) == ["bo", "cy"]

    _ = tick_first(bo)
    since = checkpoint()
    reword_correction(mo, other, 1, "Nothing.", marks_again: true)
    expect mailed(since) == ["ann", "cy"]
  })
}

test "a request is mailed to the active maintainers and admins, with only a count and a link" {
  play(() => {
    Scene { ann, bo, id, .. } = set_up_correction()
    _ = new_maintainer("mel")
    admin = signed_in("admin")
    admin.send(Server.people.set_disabled(invited("cy", :maintainer).1, true))
    admin.send(Server.people.invite("di", "di@example.com", :maintainer))
    for number in 41..=43 { _ = send_to(bo, "#{number}", id) }
    ask_about(bo, "#41")
    ask_about(bo, "#42")
    since = quiet_point()
    ask_about(ann, "#41")
    expect mailed(since) == ["admin", "mel", "mo"]
    expect since.outgoing_calls("MAIL di@example.com").is_empty()
    mail = last_as_reply(since.outgoing_calls("MAIL mo@example.com"))
    expect mail.contains("in 2 conversations") and mail.contains("https://app.example/progress")
    expect since.places_reached("#41").is_empty() and since.places_reached("locked").is_empty()
  })
}

test "a request's mail that was held up is skipped if no request counts, or he was demoted" {
  play(() => {
    Scene { ann, mo, id, .. } = set_up_correction()
    (_, mel_id) = invited("mel", :maintainer)
    since = quiet_point()
    set_peer("smtp", :down)
    ask_about(ann, "#41")
    signed_in("admin").send(Server.people.set_role(mel_id, :helper))
    change = each(0..4)
    match change {
      0 => wait(80h)
      1 => withdraw_from(ann, "#41")
      2 => _ = tick_first(ann)
      else => remove_mark(mo, id, 1)
    }

    set_peer("smtp", :ok)
    wait(30m)
    expect mailed(since).join(" ") == if change == 0 { "admin mo" } else { "" }
  })
}
