// The conversations where one version is a helper's to correct, and ticking them off together.
import server/backend { Tx, User }
import ./access
import ./corrections { ShownCorrection, Task, shown_correction }
import ./cover
import ./owed
import ./records { Use, VersionKey }
import ./roles { Role }
import ./state { State }

// `tasks` are in the order of her list.
pub data Batch { tasks: List<Task>, shown: BatchDue }

// All that ticking them would clear, which the page sends back, as it does a Due for a single tick.
// This has each correction once, and a use's step stands in for the use, so that thousands of
// conversations fit in one request.
pub data BatchDue {
  conversation_ids: List<Text>,
  use_steps: List<Int>,
  corrections: List<ShownCorrection>,
}

// Whether this has a use, with its version's correction as that now stands.
spec fn BatchDue.has_use(self, db: State, use: Use) -> Bool {
  @conversation_ids.has(use.conversation_id)
    and @use_steps.has(use.stamp.step)
    and db.marks.row(use.version) is some(mark)
    and @corrections.has(ShownCorrection {
      version: use.version,
      text: mark.correction,
      marked_step: mark.stamp.step,
    })
}

spec fn BatchDue.has_all_of(self, db: State, id: Str) -> Bool {
  every use: Use {
    if owed.is_outstanding(db, use) and use.conversation_id == id { @has_use(db, use) }
  }
}

export query for_version(user: User, db: State, answer_id: Text, number: Int) -> Batch {
  claim succeeds == (user.role >= Role.helper.rank())

  // It has exactly the conversations where that version is hers to correct, each once.
  claim if succeeds {
    every id: Text {
      owed.owes_version(db, user.id, id, (answer_id, number))
        == (any item in result.tasks { item.due.conversation_id == id })
    }
  }

  claim if succeeds { result.tasks.all_distinct(item => item.due.conversation_id) }

  // Each has all the corrections that it needs, whichever version they're for.
  claim if succeeds {
    every item in result.tasks { item.due.is_exact(db) }
  }

  // What's sent back names just those, and is enough to tick each of them.
  claim if succeeds {
    result.shown.conversation_ids == result.tasks.map(item => copy item.due.conversation_id)
  }

  claim if succeeds {
    every id in result.shown.conversation_ids { result.shown.has_all_of(db, id) }
  }

  viewer = access.viewer_for(user)
  ids = owed.list_for_version(db, viewer.id, (answer_id, number))
  Batch { tasks: corrections.tasks_for(db, viewer, ids), shown: due_in_all(db, ids) }
}

fn due_in_all(db: State, ids: [Text]) -> BatchDue {
  claim result.conversation_ids == ids and every id in ids { result.has_all_of(db, id) }

  uses = ids.flat_map(id => owed.in_conversation(db, id))
  prove every use: Use {
    if owed.is_outstanding(db, use) and ids.has(use.conversation_id) { uses.has(use) }
  }

  versions = owed.version_keys(uses)
  worded = versions.map(key => shown_correction(db, key))
  prove every key in versions { worded.has(shown_correction(db, key)) }
  prove every use in uses { worded.has(shown_correction(db, use.version)) }
  BatchDue {
    conversation_ids: ids,
    use_steps: uses.map(use => use.stamp.step),
    corrections: worded,
  }
}

// `changed` counts those that stay on her list, because they need something that she wasn't shown.
pub data Outcome { ticked: Int, changed: Int }

// It's still on her list, and needs nothing that she wasn't shown.
spec fn is_to_tick(db: State, user_id: Str, shown: BatchDue, id: Str) -> Bool {
  owed.is_on_list(db, user_id, id) and shown.has_all_of(db, id)
}

// The conversation of a follow-up that a change added.
spec fn added_in(before: State, after: State, follow_up_id: Str) -> Text? {
  if before.follow_ups.row(follow_up_id) is not none { return none }
  after.follow_ups.row(follow_up_id)?.conversation_id
}

spec fn adds_one_each(before: State, after: State) -> Bool {
  every key: Text {
    every other: Text {
      if added_in(before, after, key) is some(id) and added_in(before, after, other) == id {
        key == other
      }
    }
  }
}

export mutation follow_up(user: User, edit db: State, edit tx: Tx, shown: BatchDue) -> Outcome {
  claim succeeds == (user.role >= Role.helper.rank())

  // It never ticks a conversation that isn't on her own list, whatever her role.
  claim every key: Text {
    if added_in(old db, db, key) is some(id) { owed.is_on_list(old db, user.id, id) }
  }

  // The number that she's told is the number of follow-ups that were saved.
  claim if succeeds {
    db.follow_ups.size() == (old db).follow_ups.size() + result.ticked
  }

  claim if fails or result.ticked == 0 { identical(db, old db) }

  // Exactly those that are still hers, and were shown in full, get a follow-up. None gets two.
  claim if succeeds {
    every id: Text {
      is_to_tick(old db, user.id, shown, id) == any key: Text { added_in(old db, db, key) == id }
    }
  }

  claim adds_one_each(old db, db)

  // That leaves nothing there to correct, and ends any handover or request.
  claim if succeeds and (old db).is_in_order() {
    every id: Text {
      if is_to_tick(old db, user.id, shown, id) {
        not owed.needs_correcting(db, id) and every user_id: Text {
          not owed.is_taker(db, user_id, id) and not cover.is_asking(db, user_id, id)
        }
      }
    }
  }

  // It clears no use that wasn't on her screen, with its correction as that now stands.
  claim every use: Use {
    if owed.is_outstanding(old db, use) and not owed.is_outstanding(db, use) {
      shown.has_use(old db, use)
    }
  }

  // The rest of the record is as it was.
  claim every key: Text {
    (old db).follow_ups.row(key) is none or db.follow_ups.row(key) == (old db).follow_ups.row(key)
  }

  claim identical(db.uses, old db.uses) and identical(db.marks, old db.marks)
  claim identical(db.handovers, old db.handovers) and identical(db.requests, old db.requests)

  viewer = access.viewer_for(user)
  asked = Set.of(shown.conversation_ids)
  hers = owed.list_for_helper(db, viewer.id).filter(id => asked.has(id))
  ready = fully_shown(db, shown, hers)
  for done, id in ready {
    invariant db.last_step == (old db).last_step + done
    invariant db.follow_ups.size() == (old db).follow_ups.size() + done
    invariant done > 0 or identical(db, old db)
    invariant every key: Text {
      if (old db).follow_ups.row(key) is none and db.follow_ups.row(key) is some(added) {
        added.stamp.user_id == tx.user_id
          and (old db).last_step < added.stamp.step <= db.last_step
          and ready[..done].has(added.conversation_id)
      } else {
        db.follow_ups.row(key) == (old db).follow_ups.row(key)
      }
    }

    invariant every earlier in ready[..done] {
      any key: Text { added_in(old db, db, key) == earlier }
    }

    invariant adds_one_each(old db, db)

    _ = corrections.save_follow_up(edit db, edit tx, corrections.due_in(db, id))
  }

  Outcome { ticked: ready.size, changed: hers.size - ready.size }
}

// Those of these conversations that need nothing but what she was shown.
fn fully_shown(db: State, shown: BatchDue, ids: [Text]) -> List<Text> {
  proved require every id in ids { shown.conversation_ids.has(id) }
  claim every id: Text { result.has(id) == (ids.has(id) and shown.has_all_of(db, id)) }
  claim if ids.all_distinct(id => id) { result.all_distinct(id => id) }

  (steps, worded) = (Set.of(shown.use_steps), Set.of(shown.corrections))
  ids.filter(id => {
    owed.in_conversation(db, id)
      .all(use => steps.has(use.stamp.step) and worded.has(shown_correction(db, use.version)))
  })
}
