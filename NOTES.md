# Notes

## Open questions about the brief
Each has an answer for now, which the app follows.

- **May a lead who has a side invite people?** Nothing stops it, so they could give themselves a second account, put it on the other side and accept their own summary. The alternative is that only an admin invites.
- **Does "a tie goes to the lead" mean that the lead picks?** We take it so. The lead takes no side and has no ballot in their own dispute, and picks an option once the count is level. A count of 0 to 0 is a tie too, so a lead who closes a vote before anyone has voted decides alone, and the result shows that. The alternative is that a vote can't close until each side has cast a ballot.
- **What if one side won't accept any summary?** Nobody can overrule them, since the brief lets only an opponent grant a ballot. Each return needs a signed note, which the lead can read.
- **May a latecomer join once sides are locked?** No. Otherwise a friend could join the other side just to accept a summary.
- **Is the vote secret?** We take it so, since it's easier to change your mind in private. But the result can give votes away, as when a side of any size votes as one, and the ballot says so. We still show the score, and the changed minds that the brief asks for. README.md says where the secrecy stops.
- **May an admin replace a lead to get their tie?** Nothing stops it. An admin can disable or demote a lead, take over any dispute of theirs in which the admin has no side, and then restore them. The result names whoever broke the tie, but not whom they replaced. The alternative is that whoever removed a lead can't take their place, which needs a second lead to be at hand.
- **Are 50 wordings enough for one summary?** The brief gives no limit, but without one a writer could make a dispute too large to open. The number is in share/wordings.stet.
- **Should the app be in Polish?** Its own words are in English, as the brief's are. What people write can be in any language.

## Rules that must always hold
### Who may see and do what
- Only people who were invited can sign in. A visitor sees nothing of the story.
- A **writer** sees every dispute, who started on which side and why, who has earned a ballot, and who has voted.
- While a dispute is at taking sides, reviewing or voting, it marks each of its disabled writers "Disabled" for everyone who opens it, and so does the lead's confirmation for closing the vote. Writers learn nothing else about accounts.
- A **narrative lead** can also post a dispute, see who has an account, invite writers and withdraw their invitations. They take part as a writer in other leads' disputes.
- An **admin** is a lead who also gives out roles. Only an admin disables or enables anyone.
- Only an admin changes the name of someone who has joined: anyone's, including their own, under People.
- Only a dispute's own lead edits it, moves it on, withdraws it or breaks its tie.
- Another lead can take a dispute over only if they have no side in it, it isn't over, and its own lead has been disabled or made a writer.
- Nobody takes a side, writes a summary, reviews one or votes for someone else's account.
- Until sides lock, only its author reads a summary. Then their opponents and the lead do too. The rest read it once the vote is over, so that nobody copies an ally's.
- Nobody, not even the lead or an admin, is shown how someone else voted, whether or how often they changed their vote, or any count before the vote closes.

### Sides
- A dispute goes from taking sides, to reviewing summaries, to voting, to its result, and never back.
- The question and its options don't change under a writer who has taken a side.
- Once summaries are being reviewed, nobody takes, changes or leaves a side.
- Reviews don't start until each side has a writer who isn't disabled, and the lead is told which side lacks one. Disabling someone after the lock undoes nothing.
- The lead has no side in their own dispute.

### Summaries
- Only someone who started on the opposite side accepts or returns a summary.
- An acceptance or a return of outdated wording is refused.
- Rewording a summary takes away its acceptance. Nothing else does, so an opponent can't take a ballot back.
- A summary is returned only with a note, which nobody can edit or remove.

### The vote
- A writer can vote only while their current summary is accepted.
- A late press never undoes a newer vote. It's refused if the vote has been changed from elsewhere since its screen showed it, even if it was changed back.
- Presses in a row on one screen leave the last as the vote, however slow the network.
- A ballot counts only if, when the vote closes, someone who started on the opposite side has accepted that writer's current summary. Each such ballot counts once.
- The option with more counted ballots wins. The lead decides a tie, and only a tie.
- A writer changed their mind if their counted ballot is for the option that they didn't start on.
- A result never changes.

## Other rules that a user would notice
- One opponent's acceptance is enough, even if another has returned the same wording. An accepted wording takes no more reviews.
- An opponent returns each wording at most once, and can still accept it afterward.
- Summaries can still be written and reviewed during the vote, so a latecomer to the review can earn a ballot.
- A writer can change their vote until the vote closes. Pressing the same option again counts as a newer vote.
- If a press can't reach the server at all for 30 seconds, the page says that it wasn't saved.
- If a writer rewords their summary after voting, their ballot is kept, and counts again once the new wording is accepted.
- Saving a summary with the same words changes nothing.
- Changing or leaving a side discards the writer's argument and draft summary, which were about the other option. It's refused if their screen hadn't shown all of that.
- Drafts from before sides lock aren't kept. Every later wording is, with its reviews.
- Once sides lock, a summary can have 50 wordings. The last can't be changed, but can still be returned or accepted.
- A writer's own argument locks with the sides, so that the case to be summarized holds still.
- There are no deadlines. The lead moves a dispute on, and is told first who would be left out. If that changes before they confirm, they're asked to look again.
- The lead can withdraw a dispute until its vote closes. It stays on record, its ballots are never counted, and each summary in it can then be read only by its author.
- A new name shows on all that its owner has written. Two people can have the same one.
- Everyone sees their name on their account page, and is told that an admin can change it.
- A lead names the person whom they invite, and can correct that by inviting them again before they join.
- If a dispute's lead has gone and every other lead has a side in it, it waits until an admin makes another lead or restores its own.
- The two options need different names.
- A writer who is disabled keeps their side, their reviews and their ballot.
- A lead who is made a writer can't run their disputes or read the summaries that are under review in them, and can't take a side in one until it has been taken over.
