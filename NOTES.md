# Notes

## Open questions about the brief
None.

## Rules that must always hold
### Who may see and do what
- Only people who were invited can sign in. A visitor sees nothing of the story.
- A **writer** sees every dispute, who started on which side and why, who has earned a ballot, and who has voted.
- While a dispute is at taking sides, reviewing or voting, it marks each of its disabled writers "Disabled" for everyone who opens it, and so does the lead's confirmation for closing the vote. Writers learn nothing else about accounts.
- A **narrative lead** can also post a dispute, see who has an account, invite writers and withdraw their invitations. They take part as a writer in other leads' disputes.
- An **admin** is a lead who also gives out roles. Only an admin disables or enables anyone.
- Someone whom an admin has disabled stays out, at that address, until an admin acts, whatever anyone else does. So while an invitee is disabled, only an admin is offered or allowed the withdrawal that frees their address.
- Only an admin changes the name of someone who has joined: anyone's, including their own, under People.
- Only a dispute's own lead edits it, sets its deadlines, withdraws it or breaks its tie. Only that lead, or a deadline that has come, moves it on.
- Another lead can take a dispute over only if they have no side in it, it isn't over, and its own lead has been disabled or made a writer.
- Nobody takes a side, writes a summary, reviews one or votes for someone else's account.
- Until sides lock, only its author reads a summary. Then their opponents and the lead do too. The rest read it once the vote is over, so that nobody copies an ally's.
- Nobody, not even the lead or an admin, is shown how someone else voted, whether or how often they changed their vote, or any count before the vote closes.

### Sides
- A dispute goes from taking sides, to reviewing summaries, to voting, to its result, and never back.
- The question and its options don't change under a writer who has taken a side.
- Once summaries are being reviewed, nobody takes, changes or leaves a side, so nobody joins late.
- Reviews don't start until each side has a writer who isn't disabled, and the lead is told which side lacks one. Disabling someone after the lock undoes nothing.
- The lead has no side in their own dispute.

### Summaries
- Only someone who started on the opposite side accepts or returns a summary.
- An acceptance or a return of outdated wording is refused.
- Rewording a summary takes away its acceptance. Nothing else does, so an opponent can't take a ballot back.
- A summary is returned only with a note, which nobody can edit or remove.

### The vote
- A writer can vote only while their current summary is accepted.
- A late press never undoes a newer vote. It's refused if the vote has been changed from elsewhere since its screen showed it, even if it was changed back.
- Presses in a row on one screen leave the last as the vote, however slow the network.
- A ballot counts only if, when the vote closes, someone who started on the opposite side has accepted that writer's current summary. Each such ballot counts once.
- The option with more counted ballots wins. The lead picks in a tie, even at 0 to 0, and only in a tie.
- A writer changed their mind if their counted ballot is for the option that they didn't start on.
- A result never changes.

### Deadlines
- Unless the dispute is held, nothing that arrives at or after the deadline for sides changes a side, and nothing at or after the vote's changes the count, even if the server was down.
- A new or moved deadline is at least an hour away, and each is later than those of earlier stages. One can be moved or cleared only until it comes or its stage ends.
- A fair change of deadlines, begun on an up-to-date screen, is saved at the first press unless they've changed since. A clash with another screen's save is shown, and overwrites nothing.
- When one comes, the sides lock, the vote opens or the vote closes, as if the lead had done it at that moment. A tie still waits for the lead.
- The dispute is held instead if it hasn't reached that deadline's stage, or sides would lock while one has no writer who isn't disabled. So it is if the vote would close with no ballot that counts, or while someone's current wording, saved at least 24 hours before the deadline, has been neither accepted nor returned.
- A held dispute carries on at its stage, and loses its remaining deadlines. The hold ends only when the lead moves on, withdraws or sets a new deadline.
- Later deadlines outlast an early move, a lead's leaving and a takeover. All end with a withdrawal.

### Mail about disputes
- A mail gives the question, the person's prompts, the next deadline and a link. It gives nothing else of the story: no summary, note, vote, option or result.
- None goes to someone who is disabled, hasn't joined, or has turned it off. Invitations and password resets always go.
- Mail that can't be sent holds nothing up.

### Invitations
- An invitation that the app has given up on never looks like one that was sent. Within a minute, People says "invitation not delivered" beside its invitee, until they're invited again, join or are withdrawn.

### Downloads
- Downloading changes nothing, and mails nobody.
- A download has only the summaries that its reader may read on the page.
- Whatever it gives of people's words is exactly as they saved it, and never cut short.
- Its result is the same as the page's.

## Other rules that a user would notice
- Nobody overrules a side that accepts no summary.
- One opponent's acceptance is enough, even if another has returned the same wording. An accepted wording takes no more reviews.
- An opponent returns each wording at most once, and can still accept it afterward.
- Summaries can still be written and reviewed during the vote, so a latecomer to the review can earn a ballot.
- A writer can change their vote until the vote closes. Pressing the same option again counts as a newer vote.
- If a press can't reach the server at all for 30 seconds, the page says that it wasn't saved, or may not have been. The next press is still sent.
- If a writer rewords their summary after voting, their ballot is kept, and counts again once the new wording is accepted.
- Saving a summary with the same words changes nothing.
- Changing or leaving a side discards the writer's argument and draft summary, which were about the other option. It's refused if their screen hadn't shown all of that.
- Drafts from before sides lock aren't kept. Every later wording is, with its reviews.
- Earlier wordings don't slow a page until its reader asks for a summary's history. That then comes three wordings at a time, with the newest first, each whole and with its reviews.
- A history marks what changed paragraph by paragraph. If either of two wordings has over 60 lines, they're compared as one paragraph each.
- Once sides lock, a summary can have 50 wordings. The last can't be changed, but can still be returned or accepted.
- A writer's own argument locks with the sides, so that the case to be summarized holds still.
- The lead can move a dispute on at any time, even to close a vote early, and is told first who would be left out. If that changes before they confirm, they're asked to look again.
- The lead can withdraw a dispute until its vote closes. It stays on record, its ballots are never counted, and each summary in it can then be read only by its author.
- A new name shows on all that its owner has written. Two people can have the same one.
- Everyone sees their name on their account page, and is told that an admin can change it.
- A lead names the person whom they invite, and can correct that by inviting them again before they join.
- The app gives up on an invitation when the relay refuses it, or after trying for three days. It also does if the invitee is disabled, or the link expires, while the mail is waiting.
- A link that an invitee asks for under "Forgot your password?" takes the place of their first. If it's refused they're marked too, and if it goes, a mark that they had stays until they join.
- If a dispute's lead has gone and every other lead has a side in it, it waits until an admin makes another lead or restores its own.
- A row of the canon names both options, with any winner first and in bold. Its search finds a row by its question, either option's name, "Withdrawn", "lead's call", its changed minds, its lead or the day it was posted. It doesn't read backgrounds, pitches or writers' words.
- The two options need different names.
- The app's own words are in English. What people write can be in any language.
- A writer who is disabled keeps their side, their reviews and their ballot.
- A lead who is made a writer can't run their disputes or read the summaries that are under review in them, and can't take a side in one until it has been taken over.

### Deadlines
- Taking sides, reviewing and voting can each have one, given when posting or later. All are optional.
- They're entered and shown to the minute in Polish time, labeled so. A time that the clocks skip is refused, and one that they repeat means the first.
- A dispute shows everyone the deadlines that are still to come, and the list shows the next. One whose stage has ended is gone, so later ones needn't come after it.
- Everyone sees "Held" and every reason, with any side that lacked a writer or owed reviews. The reasons are as they were at the deadline, even once they've been put right. The lead gets a "Your turn" prompt.
- If a lock, a move or a hold takes a deadline away while the lead has an unsaved change, their next press is stopped to show that. What they had typed for a stage that has ended is dropped.
- A vote that closes by its deadline is dated at the deadline, even if the server was down then.
- Between a deadline's coming and the server's acting on it, normally a moment, changes to that dispute are put off, and the page sends them again. So is disabling or enabling one of its writers.

### Mail about disputes
- Once a "Your turn" prompt has stood for ten minutes, its person is mailed within five more, once each time it appears. Prompts that appear together in a dispute, or within two minutes, share a mail. Each mail lists all of their prompts in it. A changed number of summaries to review isn't a new prompt.
- Someone's prompts appear when they join or are enabled again, but not when they turn mail back on. A prompt from before mail was added counts as appearing at the next change to its dispute or its person's account.
- 24 hours before a deadline, everyone with a prompt in that dispute gets one reminder. A deadline that's set or moved closer than that has none.
- When a dispute is settled or withdrawn, its writers and its lead are told so.
- Mail starts on, and each person turns it off or on for themselves, on their account page.
- Mail that can't be sent is tried again for three days, even after a restart, unless it's no longer true. That's when its prompt has gone, or for a reminder, when its deadline or all of the person's prompts have. It's written as it's sent, so it's up to date. A crash may repeat one.

### Downloads
- Everyone who can open a dispute can download it at any stage, as UTF-8 text that's named for the day it was posted, as in dispute-2027-03-01.txt. All its days are in that form, in Polish time.
- It begins with the question, the lead, that day, the stage and the background.
- Then come each option's name and pitch, A first, with the writers who started on it in the page's order, or "No writers". Each has their name, their argument, and their current summary under the name of the option that it's about, or "No summary".
- After a summary comes "Accepted by" and the reviewer's name, or else "Returned" or "Not reviewed". One that the reader may not read is marked as private, and is followed by just "Accepted", "Returned" or "Not reviewed", with no name.
- Last is any result: the day that the vote closed, each option's votes, the changed minds and the winner. An undecided tie says "Waiting for the lead", and a decided one "Lead's call", with any reason.
- Earlier wordings, notes, deadlines and holds are left out. So is a background, pitch, argument or reason that's empty or only white space, along with its heading.
- Each press asks the server for the dispute again, so nothing is downloaded while it can't be reached.
