// A user's own account, and for the owner, the shop's details.
import ../../src/account
import ./layout { Field, Shell }
import ./shop_details { ShopSettings }

view AccountScreen() at "/account" in Shell {
  live me = await Server.account.me()

  <title>"Your account"</title>
  <header>
    <hgroup><h1>"Your account"</h1><p>"Signed in as {@me.name}"</p></hgroup>
    if @me.is_shopkeeper { <a class="button" href="/people">"People"</a> }
  </header>
  <div class="columns forms">
    if @me.is_owner { <ShopSettings/> }
    <PasswordForm/>
  </div>
}

view PasswordForm() {
  var is_changed = false

  <form
    class="card"
    on.submit={
      @is_changed = false
      await Server.account.change_password(form)
      form.reset()
      @is_changed = true
    }
  >
    <h2>"Your password"</h2>
    <Field
      label="Current password"
      name="old_password"
      type="password"
      required
      autocomplete="current-password"
    />
    <Field
      label="New password"
      name="new_password"
      type="password"
      required
      autocomplete="new-password"
    />
    <button>"Change password"</button>
    <p role="status">
      if @is_changed { "Your password has been changed." }
    </p>
  </form>
}
