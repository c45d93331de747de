// The shopkeepers' list of accounts. For anyone else the query is refused, and they get the error
// page.
import widgets/dialog
import ../../src/account
import ../../src/people { Person }
import ../../src/roles { Role }
import ./layout { BackLink, Field, Shell }

view PeopleScreen() at "/people" in Shell {
  live everyone = await Server.people.list()
  live me = await Server.account.me()

  <title>"People"</title>
  <BackLink href="/account">"Account"</BackLink>
  <h1>"People"</h1>
  if @me.is_owner {
    <p class="muted">"Disabling or demoting an owner withdraws all staff invitations."</p>
  }
  <ul class="list">
    for person in @everyone { <PersonRow person={person} is_owner={@me.is_owner}/> }
  </ul>
  <h2>"Invite someone"</h2>
  <form
    class="card short-form"
    on.submit={
      await Server.people.invite(form)
      form.reset()
    }
  >
    <Field label="Their name" name="name" required autocomplete="off"/>
    <Field label="Their email" name="email" type="email" required autocomplete="off"/>
    <label>
      "Their role"
      <select name="role">
        for role in Role.all.filter(it => @me.is_owner or it is :customer) key role {
          <option value={role}>{role.name}</option>
        }
      </select>
    </label>
    if @me.is_owner {
      <p class="muted">"An owner can demote or disable any other owner, including you."</p>
    }
    <button class="primary">"Invite"</button>
  </form>
}

view PersonRow(person: Person, is_owner: Bool) {
  // The count is read at the press, since the list may be behind. It isn't sent back as seen, or
  // someone could hold off their disabling by sending and canceling orders.
  fn disable() {
    waiting = await Server.people.waiting_orders(person.id)
    if waiting > 0 {
      orders = waiting.with_noun("waiting order", "waiting orders")
      question = "Disable {person.name} and cancel {orders}?"
      if not await dialog.confirm(
        question,
        accept: "Disable",
        decline: "Go back",
        is_destructive: true,
      ) {
        return
      }
    }

    await Server.people.set_disabled(person.id, true)
  }

  <li tabindex="-1">
    <div>
      "{person.name} ({person.email})"
      <small>
        {person.role.name}
        if person.is_invited { ", invited" }
      </small>
    </div>
    if person.may_change {
      for role in Role.all.filter(it => is_owner and it != person.role) key role {
        <button
          aria-label="Make {person.email} {role.name}"
          on.click={await Server.people.set_role(person.id, role)}
        >
          "Make {role.name}"
        </button>
      }
      verb = if person.is_disabled { "Enable" } else { "Disable" }
      <button
        aria-label="{verb} {person.email}"
        on.click={
          if person.is_disabled {
            await Server.people.set_disabled(person.id, false)
          } else {
            await disable()
          }
        }
      >
        {verb}
      </button>
      if person.is_invited {
        <button
          aria-label="Delete {person.email}"
          on.click={await Server.people.withdraw(person.id)}
        >
          "Delete"
        </button>
      }
    }
  </li>
}
