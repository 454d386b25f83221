// What every screen shares, whether or not anyone is signed in.
import icons { Icon }
import widgets/dialog
import widgets/toasts
import ./sign_in { SignInAgain }

pub view Layout(children: view()) {
  <title>"Spares We Can Share"</title>
  if Server.session_ended { <SignInAgain/> }

  // An invisible screen keeps its typing and its scroll position.
  <div class.signed-out={Server.session_ended}>children()</div>
  <dialog.ConfirmDialog/>
  <toasts.ToastList/>

  // The last title wins, and the screen's may be private.
  if Server.session_ended { <title>"Sign in again"</title> }
}

// Goes around the screens that a visitor can reach.
pub view Lobby(children: view()) in Layout { <Welcome>children()</Welcome> }

pub view Welcome(children: view()) {
  <div class="lobby">
    <aside>
      <p class="lobby-brand"><Icon name={icons.utility_pole}/>"Spares We Can Share"</p>
      <p class="lobby-pitch">
        "One storm can't hit every district. So why buy spares as if it could?"
      </p>
      <ol>
        <li>"Engineers hand in next year's planned transformers and storm spares."</li>
        <li>"Procurement groups the districts that one storm could hit together."</li>
        <li>"One shared reserve covers the neediest group, and the order shrinks."</li>
      </ol>
    </aside>
    <main class="flow narrow">children()</main>
  </div>
}

// An input and its label. If what's typed is refused, Stet puts the reason after the label, inside
// the div.
pub view Field(label: Str, ...input) {<div><label>{label} <input .../></label></div>}

// Takes the place of something that isn't there yet, and says what to do about it.
pub view Blank(icon: icons.Drawing, title: Str, children: view()) {
  <div class="empty blank">
    <Icon name={icon}/>
    <h2>{title}</h2>
    children()
  </div>
}

// A dialog for one small form.
pub view FormDialog(title: Str, on.close, children: view()) {
  <dialog.Dialog aria-label={title} class="form-dialog" on.close={on.close()}>
    <h2>{title}</h2>
    children()
  </dialog.Dialog>
}

pub view FormButtons(label: Str, on.cancel) {
  <footer>
    <button type="button" on.click={on.cancel()}>"Cancel"</button>
    <button class="primary">{label}</button>
  </footer>
}
