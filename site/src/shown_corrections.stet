// Turns each way that the server sends a correction into the one that the page compares.
import ../../src/answers { ShownMark }
import ../../src/corrections { DueCorrection, ShownCorrection }

pub fn from_mark(mark: ShownMark) -> ShownCorrection {
  ShownCorrection {
    version: (mark.answer_id, mark.number),
    text: mark.correction,
    marked_step: mark.step,
  }
}

pub fn from_due(due: DueCorrection) -> ShownCorrection {
  ShownCorrection {
    version: (due.answer_id, due.number),
    text: due.text,
    marked_step: due.marked_step,
  }
}
