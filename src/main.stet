// Starts the server, which embeds the built page. Its settings are HOST, PORT, HOSTS, DATA,
// STET_BEHIND_PROXY, ADMIN_EMAIL, ADMIN_PASSWORD and those in mail_settings.stet.

import cores
import settings
import system
import server/backend
import server/built_page
import server/compression
import server/config
import server/earlier_pages
import server/http
import server/members
import server/private_rows
import server/saved_state
import ./access
import ./account
import ./counter
import ./invitations
import ./order
import ./order_mail
import ./people
import ./privacy
import ./routes
import ./state { database }

// Only these can look inside a saved order.
claim never uses private_rows.read_as except [
  access.look_inside,
  state.State.rules,
  state.State.invariants,
]

claim never uses private_rows.Private.read_for_index except [order.OrderIndexes.add_keys]

// These say in their claims whom they mail, and what about.
claim never uses order_mail.say_packed except [counter.pack]
claim never uses order_mail.say_canceled except [counter.cancel]

// This is the only way to join by oneself, and it takes one of the day's places.
claim never uses backend.sign_up_with_code except [account.join]
claim never uses members.sign_up_and_log_in except [account.join]
claim never uses members.sign_up

// This says in its claims that it leaves them no waiting order.
claim never uses members.disable except [people.set_disabled]

// These say in their claims that only an owner can make someone a shopkeeper or an owner.
claim never uses members.set_role except [people.set_role, invitations.Invitation.save]

fn main() {
  system.private_file_modes()  // so that this machine's other users can't read what it saves
  host = settings.host("HOST") else "127.0.0.1"
  port = settings.port("PORT") else 8080
  routes.config().validate(host)  // so that a bad setting stops it before it upgrades the data
  var page = built_page.load()
  with saved_state.Store = database.open(state.store_options) {
    // After a deploy, a returning visitor then downloads only what has changed in the scripts.
    earlier_pages.remember(edit page, database.upload_folder().path)
    people.add_first_admin()

    // Up to four cores serve requests. They share what's provided above, and each has its own
    // copy of anything that's created inside this call (stet doc SERVICE.cores).
    cores.each(config.core_count(port), _ => {
      http.serve(
        host,
        port,
        routes.config(),
        routes.identify,
        backend.error_response,
        store: database.upkeep(),
        router => {
          routes.add(edit router)

          router.public_page("GET /*", page)
          router.health("/healthz", () => true)
        },
        order: compression.Gzipped(),
      )
    })
  }
}
