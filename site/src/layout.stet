// What the screens share.
import icons { Icon }
import ./sign_in { SignInAgain }

// Goes around every screen.
pub view Layout(children: view()) {
  <title>"Equipment Desk"</title>
  if Server.session_ended { <SignInAgain/> }

  // An invisible screen keeps its typing and its scroll position.
  <div class.signed-out={Server.session_ended}>children()</div>

  // The last title wins, and the screen's may be private.
  if Server.session_ended { <title>"Sign in again"</title> }
}

// Goes around the screens that need no account.
pub view Porch(children: view()) in Layout { <main class="flow narrow">children()</main> }

pub view Brand() {
  <a class="brand" href="/"><Icon name={icons.aperture}/>"Equipment Desk"</a>
}

// An input and its label. If what's typed is refused, Stet puts the reason after the label, inside
// the div.
pub view Field(label: Str, ...input) {<div><label>{label} <input .../></label></div>}

// One figure in a `<dl class="stats">`.
pub view Stat(label: Str, figure: Str, is_alarming: Bool = false) {
  <div><dt>{label}</dt><dd class.alarming={is_alarming}>{figure}</dd></div>
}

// One point about how lending works.
pub view Clause(icon: icons.Drawing, title: Str, children: view()) {
  <div class="clause">
    <span class="tile"><Icon name={icon}/></span>
    <div><h2>{title}</h2><p class="muted">children()</p></div>
  </div>
}
