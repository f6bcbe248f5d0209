// What the screens share.
import avatar { Avatar }
import icons { Icon }
import router
import widgets/dialog
import widgets/toasts
import ../../src/account
import ./sign_in { SignInAgain }

view Layout(children: view()) {
  <title>"Spot Check"</title>
  if Server.session_ended { <SignInAgain/> }

  // An invisible screen keeps its typing and its scroll position.
  <div class.signed-out={Server.session_ended}>children()</div>

  // The last title wins, and the screen's may be private.
  if Server.session_ended { <title>"Sign in again"</title> }
}

// Goes around the screens that need no account.
pub view Doorway(children: view()) in Layout {
  <main class="flow narrow doorway">children()</main>
}

// Goes around the screens that need one.
pub view Shell(children: view()) in Layout {
  live me = await Server.account.me()

  // Shows what everyone else has done meanwhile.
  task live { await Server.follow_changes() }

  <div class="shell" class.side={@me.role is not :worker}>
    <header class="dark">
      <a class="brand" href="/"><Icon name={icons.clipboard_check}/>"Spot Check"</a>
      if @me.role is not :worker { <Navigation is_manager={@me.role is :manager}/> }
      <div class="row account">
        <a href="/account" aria-label="Your account">
          <Avatar name={@me.name}/>
          <span class="wide-only">{@me.name}</span>
        </a>
        <button
          class="ghost icon"
          aria-label="Sign out"
          title="Sign out"
          on.click={Server.sign_out("/")}
        >
          <Icon name={icons.log_out}/>
        </button>
      </div>
    </header>
    <main class="flow">children()</main>
  </div>
  <dialog.ConfirmDialog/>
  <toasts.ToastList/>
}

view Navigation(is_manager: Bool) {
  <nav>
    <a href="/" aria-current={page_if_in("")}><Icon name={icons.layout_grid}/>"Overview"</a>
    <a href="/crews" aria-current={page_if_in("crews")}><Icon name={icons.users}/>"Crews"</a>
    <a href="/workers" aria-current={page_if_in("workers")}>
      <Icon name={icons.id_card}/>"Workers"
    </a>
    <a href="/topics" aria-current={page_if_in("topics")}><Icon name={icons.book_open}/>"Topics"</a>
    if is_manager {
      <a href="/failures" aria-current={page_if_in("failures")}>
        <Icon name={icons.chart_no_axes_column}/>"Failures"
      </a>
      <a href="/people" aria-current={page_if_in("people")}>
        <Icon name={icons.key_round}/>"Accounts"
      </a>
    }
  </nav>
}

fn page_if_in(section: Str) -> Literal? {
  if (router.segments().first() else "") == section { "page" } else { none }
}

// An input and its label. If what's typed is refused, Stet puts the reason after the label, inside
// the div.
pub view Field(label: Str, hint: Str = "", ...input) {
  <div>
    <label>{label} <input .../></label>
    if not hint.is_empty() { <small class="muted">{hint}</small> }
  </div>
}

pub view FormButtons(submit: Str, on.cancel) {
  <footer>
    <button type="button" on.click={on.cancel()}>"Cancel"</button>
    <button class="primary">{submit}</button>
  </footer>
}
