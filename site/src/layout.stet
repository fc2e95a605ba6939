// What the screens share.
import avatar { Avatar }
import icons { Icon }
import router
import widgets/dialog
import widgets/toasts
import widgets/tooltips
import ../../share/names { contained }
import ../../src/account
import ./sign_in { SignInAgain }

// Goes around every screen.
pub view Layout(children: view()) {
  <title>"Waiting for the Kiln"</title>
  if Server.session_ended { <SignInAgain/> }

  // An invisible screen keeps its typing and its scroll position.
  <div class.signed-out={Server.session_ended}>
    children()
    <dialog.ConfirmDialog/>
    <toasts.ToastList/>
    <tooltips.Tooltips/>
  </div>

  // The last title wins, and the screen's may be private.
  if Server.session_ended { <title>"Sign in again"</title> }
}

// Goes around the screens that need no account.
pub view Doorway(children: view()) in Layout { <main class="flow narrow">children()</main> }

// Goes around the screens for members.
pub view Studio(children: view()) in Layout {
  live name = await Server.account.my_name()
  live is_technician = await Server.account.is_technician()

  // Shows what the rest of the studio has done meanwhile.
  task live { await Server.follow_changes() }

  <div class="shell">
    <header>
      <a class="brand" href="/"><Icon name={icons.amphora}/>"Waiting for the Kiln"</a>
      <nav>
        <NavLink to="/" section="" icon={icons.coffee}>"My pots"</NavLink>
        <NavLink to="/shelf" section="shelf" icon={icons.rows_3}>"Shelf list"</NavLink>
        <NavLink to="/kiln" section="kiln" icon={icons.flame}>"Kiln"</NavLink>
        <NavLink to="/firings" section="firings" icon={icons.book_open}>"Firings"</NavLink>
        if @is_technician {
          <NavLink to="/people" section="people" icon={icons.users}>"People"</NavLink>
        }
      </nav>
      <div class="row">
        <a href="/account" aria-label="Your account"><Avatar name={@name}/></a>
        <button class="ghost icon" aria-label="Sign out" on.click={Server.sign_out("/")}>
          <Icon name={icons.log_out}/>
        </button>
      </div>
    </header>
    <main class="flow">children()</main>
  </div>
}

// `section` is how the paths that it stands for begin.
view NavLink(to: Href, section: Str, icon: icons.Drawing, children: view()) {
  <a href={to} aria-current={if (router.segments().first() else "") == section { "page" }}>
    <Icon name={icon}/>
    children()
  </a>
}

// A person's or a pot's name, which can't reorder what's beside it.
pub view Name(name: Str) { <bdi>{contained(name)}</bdi> }

// An input and its label. If what's typed is refused, Stet puts the reason after the label, inside
// the div.
pub view Field(label: Str, ...input) {<div><label>{label} <input .../></label></div>}
