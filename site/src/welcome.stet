// What someone sees before they're part of the team.
import icons { Icon }

// Says what the app is for, beside a form or a notice.
pub view Welcome(children: view()) {
  <main>
    <div class="stack pitch">
      <Icon name={icons.message_square_reply} class="logo"/>
      <h1>"Answers We Must Take Back"</h1>
      <p class="muted">"Stock replies for volunteer helpers, which remember where they went."</p>
      <ol>
        <li>"Find an answer, note the conversation, and copy the text."</li>
        <li>"If it turns out to be wrong, a maintainer fixes it and writes a correction."</li>
        <li>"You get a list of the conversations to go back to, and tick them off."</li>
      </ol>
    </div>
    children()
  </main>
}

pub view WaitingNotice() {
  // The refused screen takes this one's place as soon as a maintainer has let them in.
  task live { await Server.follow_changes() }

  <div class="card stack sign-in">
    <h2>"You're almost in"</h2>
    <p>"Your account is ready. Ask one of the project's maintainers to let you in as a helper."</p>
    <button on.click={Server.sign_out("/")}>"Sign out"</button>
  </div>
}
