# Notes

## Open questions about the brief
None.

## The rules
Each topic lists the rules that must always hold, and then any others that a user would notice and that neither SPEC.md nor README.md gives.

### People
**Must always hold**
- Only people who were invited can sign in. A visitor sees nothing of the story.
- A **writer** sees every dispute, who started on which side and why, who has earned a ballot, and who has voted. Of accounts, they learn only which of a running dispute's writers are disabled.
- A **narrative lead** can also post a dispute, see who has an account, invite writers and withdraw their invitations. They take part as a writer in other leads' disputes.
- An **admin** is a lead who also gives out roles. Only an admin changes the name of someone who has joined: anyone's, including their own, under People.
- Nobody takes a side, writes a summary, reviews one or votes for someone else's account.

**Other rules**
- Admins can demote or disable each other, but not themselves.
- A new name shows on all that its owner has written. Everyone's account page gives their name, and says that an admin can change it.

### Invitations and password links
**Must always hold**
- An invitation that the app has given up on never looks like one that was sent. Within a minute, People says "invitation not delivered" beside its invitee, until they're invited again, join or are withdrawn.

**Other rules**
- A lead names the person whom they invite, and can correct that by inviting them again before they join.
- An invitation's link lasts a week, and a reset link an hour. A withdrawal ends an invitee's link, and so does a newer one, even one that they ask for under "Forgot your password?".
- The app gives up on a link when the relay refuses it, or after trying for three days. It also does if the invitee is disabled, or the link expires, while the mail is waiting.
- An invitee is marked if a link that they asked for is refused. If it goes, a mark that they had stays until they join.

### Disabled people
**Must always hold**
- Only an admin disables or enables anyone. Someone who is disabled stays out, at that address, until an admin acts, whatever anyone else does. So only an admin is offered or allowed the withdrawal that frees a disabled invitee's address.
- Until its vote closes or it's withdrawn, a dispute marks each of its disabled writers "Disabled" for everyone who opens it, and so does the lead's confirmation for closing the vote.
- Reviews don't start until each side has a writer who isn't disabled, and the lead is told which side lacks one. Disabling a writer undoes neither a lock nor their side, reviews or ballot.

### Leading a dispute
**Must always hold**
- A dispute goes from taking sides, to reviewing summaries, to voting, to its result, and never back.
- Only its own lead edits it, sets its deadlines, withdraws it or breaks its tie. Only that lead, or a deadline that has come, moves it on.
- Another lead can take it over only if they have no side in it, it isn't over, and its own lead has been disabled or made a writer.

**Other rules**
- The two options need different names.
- The lead can move a dispute on at any time, and is told first who would be left out. If that changes before they confirm, they're asked to look again.
- The lead can withdraw a dispute until its vote closes. It stays on record, and its ballots are never counted.
- A lead who is made a writer can't run their disputes or read the summaries that are under review in them, and can't take a side in one until it has been taken over.

### Sides
**Must always hold**
- The lead has no side in their own dispute.
- The question and its options don't change under a writer who has taken a side.
- Once summaries are being reviewed, nobody takes, changes or leaves a side.

**Other rules**
- Changing or leaving a side discards the writer's argument and draft summary. It's refused if their screen hadn't shown all of that.
- A writer's argument locks with the sides.

### Summaries
**Must always hold**
- Until sides lock, only its author reads a summary. Then their opponents and the lead do too. The rest read it once the vote is over, so that nobody copies an ally's.
- Only someone who started on the opposite side accepts or returns a summary, and a review of outdated wording is refused.
- Rewording a summary takes away its acceptance. Nothing else does, so an opponent can't take a ballot back.
- A summary is returned only with a note, which nobody can edit or remove.

**Other rules**
- One opponent's acceptance is enough, and an accepted wording takes no more reviews. An opponent returns each wording at most once, and they or another can still accept it.
- Summaries can be written and reviewed during the vote too. In a withdrawn dispute, only its author reads each one.
- Drafts from before the lock aren't kept. Every later wording is, with its reviews, but saving the same words makes no new one. The 50th can't be changed, but can be returned or accepted.
- A summary's history is fetched only when it's asked for, three whole wordings at a time, with the newest first. It marks what changed paragraph by paragraph, or as one paragraph if either wording has over 60 lines.

### The vote
**Must always hold**
- A writer can vote only while their current summary is accepted. Their ballot counts, once, only if an opponent has accepted their current summary when the vote closes.
- Nobody, not even the lead or an admin, is shown how someone else voted, whether or how often they changed their vote, or any count before the vote closes.
- A late press never undoes a newer vote. It's refused if the vote has been changed from elsewhere since its screen showed it, even if it was changed back. Presses in a row on one screen leave the last as the vote, however slow the network.
- The option with more counted ballots wins. The lead picks in a tie, even at 0 to 0, and only in a tie. A result never changes.
- A writer changed their mind if their counted ballot is for the option that they didn't start on.

**Other rules**
- A writer can change their vote until the vote closes. Pressing the same option again counts as a newer vote.
- If a writer rewords their summary after voting, their ballot is kept, and counts again once the new wording is accepted.
- If a press can't reach the server for 30 seconds, the page says that it wasn't saved, or may not have been. The next press is still sent.
- During the vote, a dispute opens at the tab for its reader's first prompt, or else at "The vote".
- A row of the canon names both options, with any winner first and in bold. The search finds it by its question, either option's name, "Withdrawn", "lead's call", its changed minds, its lead or the day it was posted, but not by a background, a pitch or writers' words.

### Deadlines
**Must always hold**
- A new or moved deadline is at least an hour away, and later than those of earlier stages that haven't ended. One can be moved or cleared only until it comes or its stage ends.
- When one comes, the sides lock, the vote opens or the vote closes, as if the lead had done it at that moment, even if the server was down. Unless the dispute is held, nothing that arrives from then on changes a side after the deadline for sides, or the count after the vote's. A tie waits for the lead.
- The dispute is held instead if it hasn't reached that deadline's stage, or sides would lock while one has no writer who isn't disabled. So it is if the vote would close with no ballot that counts, or while someone's current wording, saved at least 24 hours before the deadline, has been neither accepted nor returned.
- A held dispute carries on at its stage, and loses its remaining deadlines. The hold ends only when the lead moves on, withdraws or sets a new deadline.
- Later deadlines outlast an early move, a lead's leaving and a takeover. All end with a withdrawal.
- A fair change of deadlines, begun on an up-to-date screen, is saved at the first press unless they've changed since. A clash with another screen's save is shown, and overwrites nothing.

**Other rules**
- Deadlines are given when posting or later, and are entered and shown to the minute in Polish time, labeled so. A time that the clocks skip is refused, and one that they repeat means the first.
- A dispute shows everyone the deadlines that are still to come, and the list shows the next. A vote that closes by its deadline is dated at it.
- Everyone sees "Held" and every reason, as it was at the deadline, with any side that lacked a writer or owed reviews. The lead gets a "Your turn" prompt.
- A lock, a move or a hold that takes a deadline away counts as a change, so a lead with an unsaved edit has their next press stopped. What they had typed for a stage that has ended is dropped.
- Between a deadline's coming and the server's acting on it, changes to that dispute are put off, and the page sends them again. So is disabling or enabling one of its writers.

### Mail about disputes
**Must always hold**
- A mail gives the question, the person's prompts, the next deadline and a link. It gives nothing else of the story: no summary, note, vote, option or result.
- None goes to someone who is disabled, hasn't joined, or has turned it off. That switch never stops an invitation or a password reset.
- Mail that can't be sent holds nothing up.

**Other rules**
- Mail starts on, and each person turns it off or on for themselves, on their account page.
- Once a "Your turn" prompt has stood for ten minutes, its person is mailed within five more, once each time it appears. Prompts that appear within two minutes in a dispute share a mail, and each mail lists all of their prompts there. A changed number of summaries to review isn't a new prompt.
- Someone's prompts appear when they join or are enabled again, but not when they turn mail back on. One from before the app had mail appears at the next change to its dispute or its person's account.
- 24 hours before a deadline, everyone with a prompt in that dispute gets one reminder. A deadline that's set or moved closer than that has none.
- When a dispute is settled or withdrawn, its writers and its lead are told so.
- Mail that can't be sent, even if the relay refuses it, is tried again for three days and across restarts. It's written as it's sent, and is dropped once its prompt has gone, or for a reminder, its deadline or all of the person's prompts. A crash may repeat one.

### Downloads
**Must always hold**
- A download has only the summaries that its reader may read on the page, and its result is the page's.
- Whatever it gives of people's words is exactly as they saved it, and never cut short.
- Downloading changes nothing, and mails nobody.

**Other rules**
- It's offered at every stage, and each press asks the server again, so nothing is downloaded while that can't be reached. It's UTF-8 text that's named for the day of posting, as in dispute-2027-03-01.txt. All its days are in that form, in Polish time.
- It begins with the question, the lead, that day, the stage and the background.
- Then come each option's name and pitch, A first, with the writers who started on it in the page's order, or "No writers". Each has their name, their argument, and their current summary under the name of the option that it's about, or "No summary".
- After a summary comes "Accepted by" and the reviewer's name, or else "Returned" or "Not reviewed". One that the reader may not read is marked as private, and names no reviewer.
- Last is any result: the day that the vote closed, each option's votes, the changed minds and the winner. An undecided tie says "Waiting for the lead", and a decided one "Lead's call", with any reason.
- Earlier wordings, notes, deadlines and holds are left out. So is a background, pitch, argument or reason that's blank, along with its heading.
