// The mail with a link to choose a password, for an invitee or someone who has forgotten theirs.
import calls
import logging
import server/members { Member }
import server/password_reset
import ./invitations
import ./mail_settings { Mailer }
import ./mailing
import ./state { database }

// Keeps someone from waiting for a mail that can't come.
pub fn check_can_send() {
  _ = mail_settings.mailer() catch _ { fail calls.forbidden("This site can't send email yet.") }
}

// Sends the links until the server stops. Whoever has one can choose that person's password, so
// main.stet claims that no other function asks for them.
pub fn send_links() {
  mailer = mail_settings.mailer() catch e {
    logging.warn("nobody can join, be invited or reset a password, since mail can't be sent: {e}")
    return
  }

  // `password_reset.mail_codes` would send the same mail, but wouldn't say whether it went.
  password_reset.send_codes(
    database,
    (member, code) => invitations.track(member, () => send_link(mailer, member, code)),
    goes_to_name: true,
  )
}

fn send_link(mailer: Mailer, member: Member, code: Str) {
  (subject, limit) = if member.invited {
    ("You're invited", "a week of being invited")
  } else {
    ("Reset your password", "an hour")
  }

  // A browser doesn't send what follows the # to any server, so the code stays out of access logs.
  link: Href = "{mailer.site_url}/reset#{code}"
  text = "{link}\n\nTo choose a password, open that link within {limit}. "
    + "If you didn't expect this email, ignore it.\n"

  // People marks an invitation that's given up, and anyone can ask for another link.
  mailing.send(mailer, member.name, subject, text, if_refused: :give_up)
}
