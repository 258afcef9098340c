import server/access_test { Customer }
import server/scenarios
import server/two_worlds
import ../share/proposal { Side }
import ./helpers/actor { clients_of, joined, the_admin, visitor }
import ./helpers/studio { companion, posted }
import ./main { play }
import ./people

// This fails if a user can see or change what's another's, or use what's only for staff. It finds
// each export by itself, so it covers those that are added later. The whole room shares its
// disputes, and the tests beside each feature say who may do what in one.
test "each route keeps users apart" with scenarios {
  set_time_limit(5m)
  access_test.run(play, set_up_users, [
    :shared("/_calls/account/join"),
    :shared("/_calls/reset/*"),
    :shared("/_calls/ballots/*"),
    :shared("/_calls/canon/*"),
    :shared("/_calls/disputes/*"),
    :shared("/_calls/leading/*"),
    :shared("/_calls/reviews/*"),
    :shared("/_calls/room/*"),
    :shared("/_calls/stances/*"),
    :shared("/_calls/summaries/*"),
    :shared("/_calls/takeover/*"),
  ])
}

// The test above lets a `:shared` route send anything. This one plays a scene twice, changing only
// a secret, and fails if any route then sends an outsider something different. ballots.tests and
// summaries.tests do the same for votes and summaries.
test "only a lead can tell what a writer's email address is" with scenarios {
  set_time_limit(5m)
  two_worlds.run(play, worlds => {
    (admin, outsiders) = (the_admin(), [joined("bo"), visitor()])
    _ = worlds.secretly_either(
      owner: admin.client,
      outsiders: clients_of(outsiders),
      () => admin.post_call(Server.people.invite("Ann", "ann@example.com", :writer)),
      () => admin.post_call(Server.people.invite("Ann", "amy@example.com", :writer)),
    )

    for outsider in outsiders { outsider.try_edits("missing") }
  })
}

test "only a lead can tell who has been invited, or disabled without a side" with scenarios {
  set_time_limit(5m)
  is_about_invitation = each(true, false)
  two_worlds.run(play, worlds => {
    lena = posted()
    outsiders = [lena.recruit("Ania", :b), lena.newcomer("Adam"), visitor()]

    // Ewa has no password yet, or two_worlds would have Ania sign in with it.
    ewa_id = lena.invite("Ewa").user_id
    (first, second) = if is_about_invitation {
      (
        Server.people.invite("Iga", "new@example.com", :writer),
        Server.people.invite("Ola", "new@example.com", :writer),
      )
    } else {
      (Server.people.set_disabled(ewa_id, true), Server.people.set_disabled(ewa_id, false))
    }

    admin = the_admin()
    _ = worlds.secretly_either(
      owner: admin.client,
      outsiders: clients_of(outsiders),
      () => admin.post_call(first),
      () => admin.post_call(second),
    )

    for outsider in outsiders { outsider.try_edits(lena.dispute_id) }
  })
}

// These name what's allowed, after `except`, so that a route that's added later has to refuse too.
const only_for_admins = """
  /_calls/people/* except /_calls/people/list /_calls/people/invite /_calls/people/withdraw
  """

const needs_an_account = """
  /_calls/* except /_calls/account/join /_calls/account/sign_in /_calls/reset/* /_calls/session
  /_calls/sign_out
  """

// This is called for each of two writers, on one server. It does what the test needs in order to
// make every export work.
fn set_up_users(name: Str) -> Customer {
  (user, signed_out, admin) = (joined(name), joined("old-{name}"), the_admin())
  expect signed_out.client.post("/_calls/sign_out", "").status() == 204
  (clerk, leaver) = (joined("clerk-{name}", :lead), joined("left-{name}", :lead))
  admin.disable(leaver)

  // The test can't make up a call that takes a side, and the writing calls need one.
  writer = user.in_dispute_of(clerk.post(companion()))
  for side in Side.all {
    writer.take_side(side)
    _ = user.send(writer.arguing("Stakes."))
    writer.write("Words.")
  }

  Customer {
    people: [user.client],
    staff: [admin.client, clerk.client],  // They may see every user's data.
    staff_only: ["/_calls/people/*"],
    refused: [
      (signed_out.client, "/_calls/account/my_name"),
      (clerk.client, only_for_admins),
      (leaver.client, needs_an_account),
    ],
  }
}
