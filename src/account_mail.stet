// The mail with a link to choose a password, for an invitee or someone who has forgotten theirs.
import calls
import error
import logging
import smtp
import server/jobs
import server/mail
import server/members
import server/password_reset
import ./invitations
import ./mail_settings { Mailer }

// Keeps someone from waiting for a mail that can't come.
pub fn check_can_send() {
  _ = read_settings() catch _ { fail calls.forbidden("This site can't send email yet.") }
}

fn read_settings() -> (Mailer, Href) { (mail_settings.mailer(), mail_settings.site_url()) }

fn send(mailer: Mailer, address: smtp.Address, subject: Str, text: Str) {
  message = smtp.Mail {
    sender: smtp.Mailbox { name: "", address: mailer.sender },
    to: [smtp.Mailbox { name: "", address }],
    subject,
    text,
  }

  with mail.Transport = mailer.relay { jobs.require_sent(mail.try_send("", message)) }
}

// Sends the links to choose a password until the server stops.
pub fn send_links<D: members.Database>(database: D) {
  (mailer, site_url) = read_settings() catch e {
    logging.warn("nobody can join, be invited or reset a password, since mail can't be sent: {e}")
    return
  }

  // `password_reset.mail_codes` would send the same mail, but wouldn't say whether it went.
  password_reset.send_codes(
    database,
    (member, code) => send_link(mailer, site_url, member, code),
    goes_to_name: true,
  )
}

// If this fails, it's called again later, unless the relay has refused the mail.
fn send_link(mailer: Mailer, site_url: Href, member: members.Member, code: Str) {
  address = smtp.Address.parse_international(member.name)
    else fail jobs.give_up(error.other("that address can't be mailed"))
  if member.invited {
    text = link_text(site_url, code, "a week of being invited")
    invitations.track(member.id, () => send(mailer, address, "You're invited", text))
  } else {
    send(mailer, address, "Reset your password", link_text(site_url, code, "an hour"))
  }
}

// A browser doesn't send what follows the # to any server, so the code stays out of access logs.
fn link_text(site_url: Href, code: Str, limit: Str) -> Text {
  link: Href = "{site_url}/reset#{code}"
  "{link}\n\nTo choose a password, open that link within {limit}. "
    + "If you didn't expect this email, ignore it.\n"
}
