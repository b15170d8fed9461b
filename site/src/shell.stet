// The frame around the screens that need an account.
import avatar { Avatar }
import icons { Icon }
import router
import widgets/dialog
import widgets/menus
import widgets/toasts
import ../../src/account
import ./layout { Layout }

pub view Shell(children: view()) in Layout {
  live me = await Server.account.me()

  task live { await Server.follow_changes() }

  <div class="shell side">
    <header>
      <a class="brand" href="/">
        <Icon name={icons.message_square_reply}/>"Answers We Must Take Back"
      </a>
      <Navigation me={@me}/>
      <div class="row"><AccountMenu name={@me.name}/></div>
    </header>
    <main class="flow">children()</main>
  </div>
  <dialog.ConfirmDialog/>
  <toasts.ToastList/>
}

view Navigation(me: account.Me) {
  live section = Text(router.segments().first() else "answers")

  <nav>
    <a href="/" aria-current={if @section == "answers" { "page" }}>
      <Icon name={icons.library}/>
      "Library"
    </a>
    <a href="/corrections" aria-current={if @section == "corrections" { "page" }}>
      <Icon name={icons.list_checks}/>
      "To correct"
      if me.to_correct > 0 { <span class="badge danger end">"{me.to_correct}"</span> }
    </a>
    <a href="/conversations" aria-current={if @section == "conversations" { "page" }}>
      <Icon name={icons.messages_square}/>
      "Conversations"
    </a>
    if me.is_maintainer {
      <a href="/progress" aria-current={if @section == "progress" { "page" }}>
        <Icon name={icons.gauge}/>
        "Progress"
      </a>
      <a href="/people" aria-current={if @section == "people" { "page" }}>
        <Icon name={icons.users}/>
        "People"
      </a>
    }
  </nav>
}

view AccountMenu(name: Str) {
  <menus.Menu class="ghost" aria-label="Account menu">
    view label() {
      <Avatar name={name}/>
      <span class="wide-only">{name}</span>
    }
    <menus.MenuLink href="/account">"Your account"</menus.MenuLink>
    <menus.MenuItem on.click={Server.sign_out("/")}>"Sign out"</menus.MenuItem>
  </menus.Menu>
}
