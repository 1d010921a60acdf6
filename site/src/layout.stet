// The frames that go around the screens.
import avatar { Avatar }
import drafts
import icons { Icon }
import router
import widgets/toasts
import widgets/tooltips
import ../../src/account
import ./sign_in { SignInAgain }

// Goes around every screen.
pub view Layout(children: view()) {
  <title>"Which Board Runs This"</title>
  if Server.session_ended { <SignInAgain/> }

  // An invisible screen keeps its typing and its scroll position.
  <div class.signed-out={Server.session_ended}>children()</div>

  // The last title wins, and the screen's may be private.
  if Server.session_ended { <title>"Sign in again"</title> }
}

// The screens that a visitor can reach draw this around themselves.
pub view Lobby(children: view()) {
  <main class="flow narrow lobby">
    <p class="lobby-brand"><Icon name={icons.circuit_board}/>"Which Board Runs This"</p>
    children()
  </main>
}

// Goes around the screens that need an account.
pub view Shell(children: view()) in Layout {
  live me = await Server.account.me()

  task live { await Server.follow_changes() }

  <div class="shell side">
    <header class="dark">
      <a class="brand" href="/"><Icon name={icons.circuit_board}/>"Which Board Runs This"</a>
      <nav>
        <NavLink href="/"><Icon name={icons.layout_grid}/>"Overview"</NavLink>
        <NavLink href="/builds"><Icon name={icons.binary}/>"Builds"</NavLink>
        <NavLink href="/boards"><Icon name={icons.cpu}/>"Boards"</NavLink>
        <NavLink href="/mods"><Icon name={icons.wrench}/>"Mods"</NavLink>
        if @me.is_admin {
          <NavLink href="/people"><Icon name={icons.users}/>"People"</NavLink>
        }
      </nav>
      <div class="row">
        // Each name's dark color is close to the sidebar's, and its light one is pale.
        <Avatar class="light" name={@me.name}/>
        <a class="my-name" href="/account">{@me.name}</a>
        <button
          class="ghost icon end"
          aria-label="Sign out"
          data-tip="Sign out"
          on.click={Server.sign_out("/")}
        >
          <Icon name={icons.log_out}/>
        </button>
      </div>
    </header>
    <main class="flow">children() <drafts.UnsavedDrafts/></main>
  </div>
  <toasts.ToastList/>
  <tooltips.Tooltips/>
}

view NavLink(href: Href, children: view()) {
  live section = router.segments().first() else ""
  live is_current = "{href}" == "/{@section}"

  <a href={href} aria-current={if @is_current { "page" }}>
    children()
  </a>
}

// An input and its label. If what's typed is refused, Stet puts the reason after the label, inside
// the div.
pub view Field(label: Str, ...input) {<div><label>{label} <input .../></label></div>}
