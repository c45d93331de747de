// What the screens share.
import drafts
import icons { Icon }
import router
import widgets/dialog
import widgets/toasts
import ../../src/account
import ../../src/shop
import ./sign_in { SignInAgain }

// Goes around every screen.
pub view Layout(children: view()) {
  <title>"Last Shilling"</title>
  if Server.session_ended { <SignInAgain/> }

  // An invisible screen keeps its typing and its scroll position.
  <div class.signed-out={Server.session_ended}>children()</div>
  <dialog.ConfirmDialog/>
  <toasts.ToastList/>

  // The last title wins, and the screen's may be private.
  if Server.session_ended { <title>"Sign in again"</title> }
}

// Goes around the screens that a visitor may see.
pub view Narrow(children: view()) in Layout { <main class="flow narrow">children()</main> }

// Goes around the screens that need an account.
pub view Shell(children: view()) in Layout {
  live me = await Server.account.me()
  live details = await Server.shop.details()

  // Shows a sold-out pack, a new order or a packed one as soon as it happens.
  task live { await Server.follow_changes() }

  <div class="shell">
    <header>
      <a class="brand" href="/"><Icon name={icons.shopping_basket}/>{@details.name}</a>
      <nav>
        if @me.is_shopkeeper {
          <a href="/counter" aria-current={current_at("counter")}>
            <Icon name={icons.store}/>"Counter"
          </a>
          <a href="/shelf" aria-current={current_at("shelf")}>
            <Icon name={icons.shelving_unit}/>"Shelf"
          </a>
        }
        <a href="/list" aria-current={current_at("list")}>
          <Icon name={icons.list_ordered}/>"New list"
        </a>
        <a href="/orders" aria-current={current_at("orders")}>
          <Icon name={icons.receipt_text}/>"My orders"
        </a>
        <a href="/account" aria-current={current_at("account")}>
          <Icon name={icons.user_round}/>"Account"
        </a>
      </nav>
      <div class="row">
        <span class="muted wide-only">{@me.name}</span>
        <button class="ghost small" on.click={Server.sign_out("/")}>"Sign out"</button>
      </div>
    </header>
    <main class="flow">children() <drafts.UnsavedDrafts/></main>
  </div>
}

fn current_at(section: Str) -> Literal? {
  if router.segments().first() == section { "page" } else { none }
}

pub view BackLink(children: view(), ...a) {
  <a class="back" ...><Icon name={icons.chevron_left}/>children()</a>
}

// An input and its label. If what's typed is refused, Stet puts the reason after the label, inside
// the div.
pub view Field(label: Str, ...input) {<div><label>{label} <input .../></label></div>}
