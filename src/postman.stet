// Sends the mail about disputes.
import server/backend
import server/jobs { Queue }
import ./letters
import ./mail_settings
import ./mailing
import ./notices { Notice, Outbox }
import ./prompts
import ./state { database }

pub fn add_work(edit router: backend.Router) {
  router.background(
    () => jobs.when_due(database, db => db.announcements.times(it => it.due), notices.announce)
  )
  router.background(
    () => jobs.when_due(database, db => db.prompts.times(it => it.mail_due), prompts.queue_mail)
  )

  // With `:exact`, an address that keeps failing slows nobody else's mail.
  options = jobs.Options { give_up: :after(72h), max_concurrent: 8 }
  router.background(() => Outbox {}.run_calls(database, :exact, send, options: options))
}

// If this fails, it's called again later.
fn send(job: jobs.Job<Notice>) {
  // A deadline that has just come may be about to make this untrue.
  if database.state().is_overdue(job.value.dispute_id, Clock.now()) { fail jobs.again_in(1s) }
  letter = letters.letter(database.state(), database.members(), job.value) else return
  mailer = mail_settings.mailer()
  text = letter.text(mailer.site_url)

  // A full mailbox or a sending limit can sound final, and nobody would know to ask for this again.
  mailing.send(mailer, letter.address, letter.subject(), text, if_refused: :try_again)
}
