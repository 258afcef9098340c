// What a mail about a dispute says, and whether it should still go.
import server/members { Members }
import ./notices { Notice }
import ./state { State }

pub type Heading = settled | withdrawn

// All that a mail is written from.
pub data Letter { address: Text, heading: Heading, dispute_id: Text, question: Text }

// Returns none if this person gets no mail.
pub fn letter(db: State, accounts: Members, notice: Notice) -> Letter? {
  Notice { dispute_id, person_id, occasion } = notice
  member = try accounts.get(person_id)
  if member.disabled or member.invited or not db.wants_mail(person_id) { return none }
  dispute = try db.disputes.get(dispute_id)
  heading: Heading = match occasion {
    :ending => if dispute.stage is :withdrawn { :withdrawn } else { :settled }
  }

  Letter { address: member.name, heading, dispute_id, question: dispute.proposal.question }
}

table Heading.wording(self) -> (Str, Str) {
  :settled   => ("Settled", "This dispute has been settled:")
  :withdrawn => ("Withdrawn", "This dispute has been withdrawn:")
}

pub fn Letter.subject(self) -> Text { "{@heading.wording().0}: {one_line(@question)}" }

pub fn Letter.text(self, site_url: Href) -> Text {
  link: Href = "{site_url}/disputes/{@dispute_id}"
  var parts: List<Text> = ["{@heading.wording().1}\n{one_line(@question)}"]
  parts.push("{link}")
  parts.push("You can turn these emails off on your account page.\n")
  parts.join("\n\n")
}

// A question may have any character in it, and a mail's subject may not.
fn one_line(text: Str) -> Text {
  var line = ""
  for char in text.chars { line.push_char(if char < ' ' or char == '\u{7f}' { ' ' } else { char }) }
  line
}
