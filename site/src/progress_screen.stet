// How far each correction has got. For anyone but a maintainer, the query is refused.
import locale
import ../../src/progress { Retraction }
import ./shell { Shell }
import ./waiting_table { WaitingTable }

view ProgressScreen() at "/progress" in Shell {
  live overview = await Server.progress.overview()

  <title>"Progress"</title>
  <header>
    <hgroup>
      <h1>"Progress"</h1>
      <p>
        "If a helper is away or has left, hand her conversations to someone else, or follow them up yourself."
      </p>
    </hgroup>
  </header>
  <dl class="stats">
    <div><dt>"Conversations to correct"</dt><dd>"{@overview.waiting.size}"</dd></div>
    <div><dt>"Need someone"</dt><dd>"{@overview.waiting.count(it => it.needs_someone)}"</dd></div>
    <div><dt>"Conversations corrected"</dt><dd>"{@overview.corrected}"</dd></div>
    <div><dt>"Versions taken back"</dt><dd>"{@overview.retractions.size}"</dd></div>
  </dl>
  <div class="with-aside">
    <div class="stack">
      <h2>"Still waiting"</h2>
      <WaitingTable waiting={@overview.waiting} team={@overview.team}/>
    </div>
    <aside class="stack">
      <h2>"Taken back"</h2>
      if @overview.retractions.is_empty() {
        <p class="muted">"No version has been marked as misleading."</p>
      }
      for retraction in @overview.retractions key (retraction.answer_id, retraction.number) {
        <RetractionCard retraction={retraction}/>
      }
    </aside>
  </div>
}

view RetractionCard(retraction: Retraction) {
  <div class="card stack retraction">
    <a href="/answers/{retraction.answer_id}?version={retraction.number}">{retraction.title}</a>
    <small class="muted">
      "Version {retraction.number}, marked {locale.date_time(retraction.marked_at)}"
    </small>
    if retraction.reached == 0 {
      <p>"It was never sent."</p>
    } else {
      <progress
        aria-label="Corrected"
        value={retraction.corrected}
        max={retraction.reached}
      ></progress>
      <p>"{retraction.corrected.with_commas()} of {retraction.reached.with_commas()} corrected"</p>
    }
  </div>
}
