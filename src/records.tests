import json
import server/scenarios { Reply, TestClient }
import ./answers
import ./helpers { add_fixed_answer, history_of, mark_on, new_maintainer }
import ./main { play }

table Field  | limit: Int | refusal: Str {
  question   | 150        | "Enter a question of up to 150 characters."
  reply      | 10_000     | "Write a reply of up to 10,000 characters."
  note       | 200        | "Keep the note to 200 characters."
  correction | 1_000      | "Write a correction of up to 1,000 characters."
  reference  | 500        | "Enter a link or a reference, of up to 500 characters."
}

// Puts any text in one field, as the page never would. That's a use of version 1, or else a fix
// that marks it.
fn post_with(maintainer: TestClient, id: Str, field: Field, text: Str) -> Reply {
  client = maintainer.with_header("idempotency-key", "size-{text.size}")
  if field is :reference {
    use = json.fill(`{"answer_id": ?, "number": 1, "reference": ?}`, id, text)
    return client.post("/_calls/uses/record", use)
  }

  fix = json.fill(
    `{"id": ?, "change": {"was": {"title": "Slow build", "topics": [], "text": "Prune the cache."}, "now": {"title": ?, "topics": [], "text": ?}}, "note": ?, "misleading": [1], "correction": ?}`,
    id,
    if field is :question { text } else { "Slow build" },
    if field is :reply { text } else { "Upgrade." },
    if field is :note { text } else { "" },
    if field is :correction { text } else { "Don't." },
  )
  client.post("/_calls/writing/revise", fix)
}

fn saved_in(reader: TestClient, id: Str, field: Field) -> Text {
  answer = reader.send(Server.answers.one(id))
  match field {
    :question => answer.title
    :reply => answer.versions[2].text
    :note => answer.versions[2].note
    :correction => mark_on(reader, id, 1).correction
    :reference => history_of(reader, "é".repeat(field.limit)).reference
  }
}

test "each limit counts characters, and not bytes" with scenarios {
  play(() => {
    mo = new_maintainer("mo")
    for field in Field.all {
      (id, longest) = (add_fixed_answer(mo), "é".repeat(field.limit))
      before = mo.send(Server.answers.one(id))
      expect post_with(mo, id, field, "{longest}é").contains(field.refusal)
      expect mo.send(Server.answers.one(id)) == before
      expect post_with(mo, id, field, longest).status() == 200
      expect saved_in(mo, id, field) == longest
    }
  })
}
