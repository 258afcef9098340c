// Hands a mail to the relay. All of the app's mail leaves here, from a queue's job.
import error
import smtp
import server/jobs
import server/mail
import ./mail_settings { Mailer }

// What becomes of a mail that the relay refuses. One that it only puts off is always tried again.
pub type IfRefused = give_up | try_again

// Fails unless the relay takes the mail. The failure tells the queue whether to try again.
pub fn send(mailer: Mailer, to: Str, subject: Str, text: Str, if_refused: IfRefused) {
  address = smtp.Address.parse_international(to)
    else fail jobs.give_up(error.other("that address can't be mailed"))
  message = smtp.Mail {
    sender: smtp.Mailbox { name: "", address: mailer.sender },
    to: [smtp.Mailbox { name: "", address }],
    subject,
    text,
  }

  verdict = mail.try_send_smtp(mailer.relay, "", message)
  if if_refused is :try_again and verdict is :give_up(refusal, _) { fail refusal }
  jobs.require_sent(verdict)
}
