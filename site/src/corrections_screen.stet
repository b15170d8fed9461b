// A helper's own list of conversations to go back to.
import icons { Icon }
import widgets/relative_time { RelativeTime }
import ../../src/corrections { Done }
import ./reference { short_name }
import ./shell { Shell }
import ./task_card { TaskCard }

view CorrectionsScreen() at "/corrections" in Shell {
  live to_do = await Server.corrections.mine()
  live done = await Server.corrections.my_latest()

  <title>"To correct"</title>
  <header>
    <hgroup>
      <h1>"To correct"</h1>
      <p>
        "Advice that was sent here has been taken back. Post the correction, and then tick it off."
      </p>
    </hgroup>
  </header>
  <div class="with-aside">
    <div class="stack" tabindex="-1">
      if @to_do.is_empty() {
        <div class="empty">
          <Icon name={icons.circle_check}/>
          <p>"Nobody is waiting for a correction from you."</p>
        </div>
      }
      for item in @to_do key item.due.conversation_id {
        <TaskCard item={item}>
          <a href="/conversations/{item.due.conversation_id}">{short_name(item.reference)}</a>
        </TaskCard>
      }
    </div>
    <DoneList done={@done}/>
  </div>
}

view DoneList(done: [Done]) {
  <aside class="stack">
    <h2>"Recently followed up"</h2>
    if done.is_empty() {
      <p class="muted">"What you tick off will be listed here."</p>
    }
    <ul class="list">
      for follow_up in done {
        <li>
          <Icon name={icons.check} class="success"/>
          <div>
            <a href="/conversations/{follow_up.conversation_id}">
              {short_name(follow_up.reference)}
            </a>
            <small><RelativeTime at={follow_up.at} is_past={true}/></small>
          </div>
        </li>
      }
    </ul>
  </aside>
}
