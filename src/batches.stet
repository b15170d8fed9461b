// The conversations where one version is a helper's to correct, and ticking them off together.
import server/backend { Tx, User }
import ./access
import ./corrections { Due, DueCorrection, Task }
import ./owed
import ./records { VersionKey }
import ./state { State }

// `tasks` are in the order of her list.
pub data Batch { tasks: List<Task>, shown: Shown }

// All that ticking them would clear, which the page sends back. This has each correction once, and
// a use's step stands in for the use, so that thousands of conversations fit in one request.
pub data Shown {
  conversation_ids: List<Text>,
  use_steps: List<Int>,
  corrections: List<ShownCorrection>,
}

// `marked_step` changes if the version is marked again, even in the same words.
pub data ShownCorrection { version: VersionKey, text: Text, marked_step: Int }

export query for_version(user: User, db: State, answer_id: Text, number: Int) -> Batch {
  viewer = access.viewer_for(user)
  ids = owed.list_for_version(db, viewer.id, (answer_id, number))
  tasks = corrections.tasks_for(db, viewer, ids)
  needed = tasks.flat_map(item => copy item.due.corrections)
  shown = Shown {
    conversation_ids: ids,
    use_steps: needed.flat_map(it => it.sendings.map(sending => sending.step)),
    corrections: Set.of(needed.map(shown_correction)).into_list(),
  }

  Batch { tasks, shown }
}

fn shown_correction(it: DueCorrection) -> ShownCorrection {
  ShownCorrection { version: (it.answer_id, it.number), text: it.text, marked_step: it.marked_step }
}

// `changed` counts those that stay on her list, because they need something that she wasn't shown.
pub data Outcome { ticked: Int, changed: Int }

export mutation follow_up(user: User, edit db: State, edit tx: Tx, shown: Shown) -> Outcome {
  viewer = access.viewer_for(user)
  asked = Set.of(shown.conversation_ids)
  hers = owed.list_for_helper(db, viewer.id).filter(id => asked.has(id))
  ready = fully_shown(db, shown, hers)
  for due in ready { _ = corrections.save_follow_up(edit db, edit tx, due) }
  Outcome { ticked: ready.size, changed: hers.size - ready.size }
}

// What each of these conversations needs, if she was shown all of that.
fn fully_shown(db: State, shown: Shown, ids: [Text]) -> List<Due> {
  (steps, worded) = (Set.of(shown.use_steps), Set.of(shown.corrections))
  ids.map(id => corrections.due_in(db, id)).filter(due => {
    due.corrections.all(it => {
      worded.has(shown_correction(it)) and it.sendings.all(sending => steps.has(sending.step))
    })
  })
}
