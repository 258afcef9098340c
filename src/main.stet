// Starts the server, which embeds the built page. Its settings are HOST, PORT, HOSTS, DATA,
// STET_BEHIND_PROXY, ADMIN_EMAIL, ADMIN_PASSWORD and those in mail_settings.stet.

import cores
import settings
import system
import server/backend
import server/built_page
import server/compression
import server/config
import server/earlier_pages
import server/http
import server/members
import server/password_reset
import server/private_rows
import server/saved_state
import ./access
import ./account_mail
import ./ballots
import ./counting
import ./leading
import ./people
import ./privacy
import ./routes
import ./state { database }
import ./timekeeper

// A ballot is read only for its own voter, and by the count.
claim never uses private_rows.read_as except [access.own_ballot, counting.tally]

// Only one call makes a ballot, and it claims that a late press can't undo a newer vote.
claim never uses private_rows.Private.new except [ballots.cast]

// No query can show a running count, since ballots are counted only as a vote closes.
claim never uses counting.tally except [leading.close_vote, timekeeper.act, state.State.rules]

// One call disables and enables people, and it claims that only an admin does.
claim never uses members.disable except [people.set_disabled]
claim never uses members.enable except [people.set_disabled]

// One call frees an address, and it claims that only an admin frees that of someone who is
// disabled.
claim never uses members.withdraw_invitation except [people.withdraw]
claim never uses members.remove_account
claim never uses members.delete_account
claim never uses members.set_name
claim never uses members.change_name

// Whoever has a password link can sign in as its owner, so one function asks the library for them.
// reset.tests checks where they go.
claim never uses password_reset.send_codes except [account_mail.send_links]
claim never uses password_reset.mail_codes
claim never uses password_reset.invite_by_hand

fn main() {
  system.private_file_modes()  // so that this machine's other users can't read what it saves
  host = settings.host("HOST") else "127.0.0.1"
  port = settings.port("PORT") else 8080
  routes.config().validate(host)  // so that a bad setting stops it before it upgrades the data
  var page = built_page.load()
  with saved_state.Store = database.open(state.store_options) {
    // After a deploy, a returning visitor then downloads only what has changed in the scripts.
    earlier_pages.remember(edit page, database.upload_folder().path)
    people.add_first_admin()

    // Up to four cores serve requests. They share what's provided above, and each has its own
    // copy of anything that's created inside this call (stet doc SERVICE.cores).
    cores.each(config.core_count(port), _ => {
      http.serve(
        host,
        port,
        routes.config(),
        routes.identify,
        backend.error_response,
        store: database.upkeep(),
        router => {
          routes.add(edit router)

          router.public_page("GET /*", page)
          router.health("/healthz", () => true)
        },
        order: compression.Gzipped(),
      )
    })
  }
}
