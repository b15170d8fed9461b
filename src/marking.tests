import server/scenarios { TestClient }
import ./library { add_answer }
import ./main { play }
import ./people { new_helper, new_maintainer }
import ./writing { Content, rewrite }

with scenarios

pub fn take_back(maintainer: TestClient, id: Str, number: Int, correction: Correction) {
  maintainer.send(Server.marking.mark(id, [number], correction))
}

// Returns the id of an answer that has two versions.
pub fn add_fixed_answer(maintainer: TestClient, title: records.Title = "Slow build") -> Text {
  id = add_answer(maintainer, title, "Delete the cache.")
  rewrite(maintainer, id, "Prune the cache.")
  id
}

// Each version's correction, oldest first, or "" if it has none.
fn corrections(reader: TestClient, id: Str) -> List<Text> {
  reader.send(Server.answers.one(id)).versions
    .map(version => Text(version.mark?.correction else ""))
}

pub fn first_mark(reader: TestClient, id: Str) -> ShownMark {
  copy reader.send(Server.answers.one(id)).versions[0].mark else panic("it isn't marked")
}

test "a helper can't take anything back, even her own answer" {
  play(() => {
    (ann, mo) = (new_helper("ann"), new_maintainer("mo"))
    id = add_fixed_answer(ann)
    expect take_back(ann, id, 1, "Don't.") fails e and e.message == "Only a maintainer can do that."
    saved = ann.send(Server.writing.content_to_fix(id))
    fix = Edit.of(saved, Content { ..saved, text: "Upgrade." })
    expect ann.send(Server.writing.revise(id, fix, "", [1], "Don't.")) fails e
      and e.kind is :forbidden

    take_back(mo, id, 1, "Don't.")
    expect ann.send(Server.marking.reword(id, 1, Edit.of("Don't.", "Do."), false)) fails e
      and e.kind is :forbidden
    expect ann.send(Server.marking.unmark(id, 1, Seen.of(first_mark(ann, id)))) fails e
      and e.kind is :forbidden
    expect ann.send(Server.marking.set_retired(id, Seen.of(2), true)) fails e
      and e.kind is :forbidden
    expect corrections(ann, id) == ["Don't.", ""]
  })
}

test "the current version can only be misleading while its answer is retired" {
  play(() => {
    mo = new_maintainer("mo")
    id = add_fixed_answer(mo)
    expect mo.send(Server.marking.mark(id, [1, 2], "Don't.")) fails e
      and e.message.contains("can't offer")
    expect corrections(mo, id) == ["", ""]

    mo.send(Server.marking.set_retired(id, Seen.of(2), true))
    take_back(mo, id, 2, "Don't.")
    expect mo.send(Server.marking.set_retired(id, Seen.of(2), false)) fails e
      and e.message.contains("can't offer")
    rewrite(mo, id, "Upgrade.")
    expect mo.send(Server.marking.set_retired(id, Seen.of(2), false)) fails e
      and e.code == "changed_elsewhere"
    mo.send(Server.marking.set_retired(id, Seen.of(3), false))
  })
}

test "misleading words can't come back as a new version" {
  play(() => {
    (ann, mo) = (new_helper("ann"), new_maintainer("mo"))
    id = add_fixed_answer(ann)
    take_back(mo, id, 1, "Don't.")
    expect rewrite(ann, id, "Delete the cache.\n") fails e
      and e.message.contains("same words as version 1")
  })
}

test "a maintainer on an old screen doesn't overwrite or remove another's correction" {
  play(() => {
    (mo, mel) = (new_maintainer("mo"), new_maintainer("mel"))
    id = add_fixed_answer(mo)
    take_back(mel, id, 1, "Don't.")
    expect take_back(mo, id, 1, "Never.") fails e and e.message.contains("already been marked")
    seen = first_mark(mo, id)
    _ = mel.send(Server.marking.reword(id, 1, Edit.of("Don't.", "It loses data."), false))
    expect mo.send(Server.marking.unmark(id, 1, Seen.of(seen))) fails e
      and e.code == "changed_elsewhere"
    expect corrections(mo, id) == ["It loses data.", ""]
  })
}
