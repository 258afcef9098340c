// What a mail about a dispute says, and whether it should still go.
import server/members { Members }
import ../share/prompt { Prompt }
import ../share/schedule { Schedule }
import ./notices { Notice }
import ./state { State }
import ./to_do

pub type Heading = your_turn | reminder | settled | withdrawn

// All that a mail is written from.
pub data Letter {
  address: Text,
  heading: Heading,
  dispute_id: Text,
  question: Text,
  to_do: List<Prompt> = [],
  schedule: Schedule = Schedule {},
}

// Returns none if this mail isn't for this person, or is no longer true.
pub fn letter(db: State, accounts: Members, notice: Notice) -> Letter? {
  // It goes to that person's own address, and only if they've joined, can sign in and want it.
  claim if result is some(written) {
    accounts.get(notice.person_id) is some(account)
      and written.address == account.name
      and not account.disabled
      and not account.invited
      and db.mail_choices.row(notice.person_id) != false
  }

  Notice { dispute_id, person_id, occasion } = notice
  member = try accounts.get(person_id)
  if member.disabled or member.invited or not db.wants_mail(person_id) { return none }
  dispute = try db.disputes.get(dispute_id)
  standing = db.prompts.get((dispute_id, person_id)) else []
  takes_part = dispute.lead_id == person_id or db.stances.has((dispute_id, person_id))
  heading: Heading = match occasion {
    :turn(queued_at) if standing.any(it => it.queued_at == queued_at) => :your_turn
    :reminder(at) if dispute.deadlines.times().has(at) and not standing.is_empty() => :reminder
    :ending if takes_part and dispute.stage is :settled => :settled
    :ending if takes_part and dispute.stage is :withdrawn => :withdrawn
    else => return none
  }

  progress = to_do.progress(db, dispute_id)
  Letter {
    address: member.name,
    heading,
    dispute_id,
    question: dispute.proposal.question,
    to_do: to_do.list_for(db, person_id, member.role, dispute_id, dispute, progress),
    schedule: dispute.deadlines.schedule(),
  }
}

table Heading.wording(self) -> (Str, Str) {
  :your_turn => ("Your turn", "This dispute is waiting for you:")
  :reminder  => ("Reminder", "A deadline is near, and this dispute is waiting for you:")
  :settled   => ("Settled", "This dispute has been settled:")
  :withdrawn => ("Withdrawn", "This dispute has been withdrawn:")
}

pub fn Letter.subject(self) -> Text { "{@heading.wording().0}: {one_line(@question)}" }

pub fn Letter.text(self, site_url: Href) -> Text {
  link: Href = "{site_url}/disputes/{@dispute_id}"
  var parts: List<Text> = ["{@heading.wording().1}\n{one_line(@question)}"]
  if not @to_do.is_empty() { parts.push(@to_do.map(it => "- {it.wording()}").join("\n")) }
  if @schedule.next_in_words() is some(deadline) { parts.push(deadline) }
  parts.push("{link}")
  parts.push("You can turn these emails off on your account page.\n")
  parts.join("\n\n")
}

// A question may have any character in it, and a mail's subject may not.
fn one_line(text: Str) -> Text {
  var line = ""
  for char in text.chars {
    line.push_char(if char < ' ' or char == '\u{7f}' { ' ' } else { char })
  }

  line
}
