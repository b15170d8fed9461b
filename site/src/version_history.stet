// The list of an answer's versions, from which one is chosen to read.
import locale
import ../../src/answers { AnswerPage }

pub view VersionHistory(answer: AnswerPage, edit reading: Int) {
  <aside class="stack">
    <h2>"Versions"</h2>
    <ol class="versions">
      for version in answer.versions.reversed() {
        <li class.chosen={version.number == @reading}>
          <div class="row">
            <button
              class="plain"
              aria-label="Read version {version.number}"
              aria-current={if version.number == @reading { "true" }}
              on.click={@reading = version.number}
            >
              "Version {version.number}"
            </button>
            if version.mark is not none {
              <span class="badge danger end">"Misleading"</span>
            } else if version.number == answer.current and not answer.is_retired {
              <span class="badge success end">"Current"</span>
            }
          </div>
          <small class="muted">"{version.author}, {locale.date_time(version.written_at)}"</small>
          if not version.note.is_blank() { <p>{version.note}</p> }
          <small class="reach">
            "Sent to {version.reached.with_noun("conversation", "conversations")}"
          </small>
        </li>
      }
    </ol>
    <a href="/conversations?answer={answer.id}">
      if answer.may_mark { "See where it was sent" } else { "See where you sent it" }
    </a>
  </aside>
}
