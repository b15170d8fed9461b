// Whether to warn her before she ticks off a version's list. More can come while she's away posting
// the correction. `calls.deciding_on` would also stop her when a conversation has merely left.
import ../../src/batches { BatchDue }
import ../../src/corrections { ShownCorrection }

pub type Noticed {
  opened_with: ShownCorrection?,

  // What has been on her list ever since she opened the version or last pressed. This is none until
  // the first list comes.
  all_along: BatchDue? = none,
}

// `opened_with` is the correction in the page's notice, as she opens the version.
pub fn Noticed.new(opened_with: ShownCorrection?) -> Noticed { Noticed { opened_with } }

// Call this with each list that comes. What has gone is forgotten, and so is new if it comes back.
pub fn Noticed.follow(edit self, list: BatchDue) {
  if @all_along is some(earlier) {
    @all_along = in_both(earlier, list)
  } else if @opened_with is some(correction) and list.corrections.has(correction) {
    @all_along = list
  } else {
    // The first list comes after the page's notice, and the mark has changed in between.
    @all_along = BatchDue { conversation_ids: [], use_steps: [], corrections: [] }
  }
}

// Call this when she presses. Returns whether to warn her, which is only done once for each change.
pub fn Noticed.catch_up(edit self, list: BatchDue) -> Bool {
  has_news = @all_along != list
  @all_along = list
  has_news
}

// This is all of `now` unless that has something new.
fn in_both(earlier: BatchDue, now: BatchDue) -> BatchDue {
  (ids, steps) = (Set.of(earlier.conversation_ids), Set.of(earlier.use_steps))
  BatchDue {
    conversation_ids: now.conversation_ids.filter(id => ids.has(id)),
    use_steps: now.use_steps.filter(step => steps.has(step)),
    corrections: now.corrections.filter(it => earlier.corrections.has(it)),
  }
}
