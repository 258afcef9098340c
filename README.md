# State Their Case First

A web app in which a game studio's writers settle story disputes, by a vote that each of them has to earn.

1. The narrative lead posts a question and two options. Each writer takes a side, and says why.
2. The lead locks the sides. Each writer summarizes the *other* side's case, and an opponent accepts that as fair or returns it with a note.
3. An accepted summary earns a ballot, which can be cast for either option.
4. The lead closes the vote, and decides it if it's tied. Everyone sees the result and how many changed their minds, and it joins the searchable canon.

The lead can give each of the first three stages a deadline. The dispute then moves on by itself, or is held if that would be unfair. People are mailed when it's their turn, a day before a deadline, and when a dispute is over.

Everyone who can open a dispute can download it as plain text, at any stage, for the story bible or a meeting. Their copy has only the summaries that they may read on the page. So from the lock until the vote closes, it's the lead's that has them all.

[NOTES.md](NOTES.md) has the rules in full, and any open question.

## Starting it
    ADMIN_EMAIL=you@example.com ADMIN_PASSWORD=a-long-password stet run --watch

Open http://127.0.0.1:8081 and sign in. That needs Node 22.15 or later. Nobody can join by themselves, so invite the writers under People. `stet run` prints each mail, such as an invitation with its link, in place of sending it.

If the app gives up on mailing an invitation, People says "invitation not delivered", and inviting that person again sends another. A bounce that comes after the relay has taken the mail can't be seen, so that invitation looks sent.

An admin is also a lead, so one account is enough to run the room. Only admins give roles, change names and disable or enable people, and they can demote or disable each other.

    stet prove               # proves the claims
    stet test --scripts      # runs the tests, and opens the built server's page in Chromium
    stet accept              # records the saved types, after they change

## What's proved
The proofs take the word of Stet's store and sign-in, and are about calls that return. What the page shows, and who is given which role, are only tested.

### What no change can do
These hold for everything that a person or a deadline does, and are also checked as each change is saved. They say nothing of data that an earlier release saved.
- Only a dispute's own lead edits it or sets its deadlines. Only that lead, or a deadline that has come, moves it on.
- Another lead takes a dispute over only if they have no side in it, its lead has been disabled or made a writer, and it isn't over.
- Reviews start only when each side has a writer who isn't disabled. From then on nobody takes, changes or leaves a side. A dispute never goes back a stage.
- Nobody takes a side, words a summary, reviews one or votes for someone else's account. The lead has no side, and the options don't change while any writer has one.
- A summary's writer has a side, and the summary is discarded if they change or leave that side.
- Only someone who started on the opposite side accepts or returns a summary. An acceptance goes when its summary is reworded, and at no other time.
- Once sides lock, every wording is kept in order with its reviews, and nobody edits or removes a note.
- No summary is given more than 50 wordings, and no wording gets two notes from one reviewer.
- A ballot is cast only while the vote is open and an opponent has accepted its writer's current summary.
- The saved result is the count at the close, and it goes to the lead exactly when that's a tie. Afterward, all that can change is that a tie gets a new lead or a winner.
- A new or moved deadline is at least an hour away, in order with the others, and for a stage that hasn't ended. Moving a dispute on takes away only the deadlines of the stages that have then ended.
- Once a deadline has come, no side, summary or ballot in its dispute changes until the server has acted on it, however late that is.
- A deadline can only end its own stage, or else hold the dispute and take away its deadlines. A vote that it closes is dated at the deadline.
- Only a deadline begins a hold, which ends exactly when the dispute is moved on, withdrawn or given a new deadline.
- Only an admin changes or removes the name of someone who has joined. For invitations, that rests on a check at every call that the person hasn't joined.
- Nobody turns someone else's mail off or on.

### What each action does
Where these say that something goes through, they leave out the moment between a deadline's coming and the server's acting on it.
- During the reviews and the vote, an opponent's acceptance goes through exactly when it's of the current wording and nobody has accepted that yet. It then earns the ballot. A return goes through on the same terms, unless they've already returned that wording.
- While the vote is open, an earned vote is saved as it was cast, unless it would replace one that its screen didn't know of. So a late press can't undo a newer vote. That the page reports rightly what it showed, and which press came first, is only tested.
- The count has one vote for each ballot whose writer's current summary an opponent accepted, and no others. Its changed minds are those of them that went against their writer's starting side.
- The option with more votes wins, whatever the lead says. In a tie, the lead's pick does.
- Changing or leaving a side does nothing unless the writer's side, argument and summary are still as their screen reports showing them.
- The lead can always open the vote after the lock, and break a tie. They can close the vote if the turnout is as they were shown. Working out that turnout, which says whose ballots are earned and cast, is only tested.
- Once an open dispute's lead has gone, any other lead who has no side in it can take over.
- A deadline moves its dispute on unless one of these applies, and then holds it and gives each that does:
  - The dispute hasn't reached that stage.
  - Sides would lock while one has no writer who isn't disabled.
  - The vote would close with no ballot that counts.
  - The vote would close while someone's current wording, saved at least 24 hours before, has no review.
- Only an admin can use Disable or Enable. Only an admin can withdraw the invitation of someone who is disabled, and no other call removes an account or changes its address. That a disabled person's address can't be invited again, and that their link doesn't work, are only tested.
- A dispute marks exactly its disabled writers until its vote closes or it's withdrawn, and then nobody.
- A mail about a dispute is addressed only to the person whom it's for, and only if they've joined, aren't disabled and haven't turned it off.
- A download's text has the question, and each background, pitch, argument, current summary and lead's reason that the server sent its reader, whole and unchanged unless it's blank.
- A download's winner is the option with more votes. In a tie it's the lead's pick, marked as their call, or else "Waiting for the lead".

The rest of a download is only tested: that the server sends the right words, whose name they're under, their order and labels, the figures, and that all of it, winner included, reaches the file.

### What stays secret
- How someone else voted, and whether they changed their vote, makes no difference to what the server sends for a dispute's page, a summary's history, the list of disputes or the canon, even in a refusal. The result is the exception, and can give votes away (see below).
- Nor do the words, notes or earlier wordings of a summary that someone may not read, and sending a review can't confirm a guess at them. That covers drafts and withdrawn disputes, and the lead, a demoted lead and admins.
- That proof doesn't hide whether a summary exists, was returned or was accepted, or who accepted it. A hold also shows that a side had left one unreviewed.
- Everyone who may read a summary is given access to it.
- What a mail says doesn't depend on how anyone voted, or on any summary's words or notes, even the reader's own. Nor does it depend on the dispute's background, options or result, or the reasons for a hold. The lead's prompts do tell them of a tie or a hold.
- The app saves a vote, a wording or a note in just one place. Its tables for mail have room only for ids, times and kinds of prompt.
- The compiler checks that only voting makes a ballot, that a ballot is opened only for its own voter and by the count, and that the count is run only as a vote closes.

A download is written in the browser from what the server sends for the dispute's page, so it has no secret that the page doesn't.

These proofs are about what a reply says, and not how long it takes. A new query isn't covered until it's listed in src/privacy.stet.

## What's only tested
- Everything on the page, including the figures, the drawing, the prompts, which buttons are offered, and that typing isn't lost.
- That a page is sent no earlier wording unasked, and that a history has every wording and draws only so much at once. The tests count elements. How long those take in a real browser was measured by hand.
- That downloading changes nothing and mails nobody, and that its days are in Polish time. Like any request, it does count as use of the session.
- That nobody else can tell a vote that was changed from one that wasn't, by any route.
- That the other mutations' replies give no secret away, and nor do the queries that read accounts: who has no side yet, whether a takeover is offered, and People.
- That a deadline is acted on promptly, and after a restart. That Polish time is converted rightly, and that disabling someone just after a deadline doesn't change what it does.
- Which mail is queued and when, that it's sent once, and that it's tried again or dropped.
- That the deadline form saves at the first press, and shows a clash only when there is one.
- That People marks just the invitations that the app has given up on. To know that, the app sends password links itself, and it's only tested that each reaches its own mailbox and nowhere else.
- That a fair call goes through when it posts, edits, locks or withdraws a dispute, sets its deadlines, takes or leaves a side, or saves an argument or a summary.
- That the canon names both options and the winner, gives its figures and finds what it should, and that the lead is told rightly who has no side.
- That only a lead can tell who has an account, or whether someone with no side is disabled.
- Accounts and roles, other out-of-date screens, races, lost replies and crashes.

src/whole_story.tests also plays long random stories, in two disputes at once, against both the server and a plain model of the rules. Half of them have deadlines, and compare everyone's mail too. Downloads are compared along the way. src/late_votes.tests delivers two screens' presses in random orders.

## Limits that the owner has accepted
- Leads are trusted to invite real people. A second account could accept its owner's summary, but everyone would see its name on the roster.
- Admins are trusted fully. One could rename anyone, disable a writer during a vote, or disable a lead and then take over their dispute, tie and all.
- The lead may close a vote early, and picks in a tie, even at 0 to 0. So a lead can decide alone, and the result shows that.
- A dispute whose lead has gone waits for an admin if every other lead has a side in it.
- Nobody overrules a side that accepts no summary, and nobody joins after the lock.
- A late change of side isn't refused as a late vote is. A held-up Switch or Leave goes through if the writer's side and words are again as its screen showed them, and a quick second press may be refused on a slow network. A side can be seen and put right until the lock.
- A summary has at most 50 wordings, two people may share a name, and the app's own words are in English.
- A download has only the summaries that its reader may read, and an accepted one that's left out says just "Accepted".
- People's words can imitate a download's own lines.
- The 24 hours behind a hold run from when a wording was saved, even as a draft.
- A held-up Enable can undo a newer Disable.
- That a dispute can be taken over shows only inside it.
- Over plain http, six windows in view can delay a save.
- Votes are private, though the result can give some away, as follows.

## Where a vote's secrecy stops
Votes are private, but not anonymous. The result says how many from each starting side voted each way, and the roster says whose ballots were counted. So:
- If a side's counted ballots all went one way, everyone knows each of those votes, however large the side is.
- Writers know their own votes, and can subtract them. Someone who was alone on their side in voting as they did knows how all their allies voted.
- The lead sees who has voted, and picks when to close. Closing when a side has cast one ballot gives that ballot away. A deadline can close a vote at such a point too.

Hiding each side's figures wouldn't help, since they follow from the score, the number of changed minds and the roster. Whoever has the server's disk or a backup can read every ballot and summary. A dispute's question goes out by mail, so the relay and each mailbox have that. Whoever is handed a download can read all that its maker could.

## Finding your way
- src/state.stet has the saved data, src/rules.stet how it may change, src/access.stet who may see and do what, src/counting.stet the count, and src/privacy.stet the proofs about secrets. Most other files in src/ export one feature's calls.
- src/deadlines.stet checks a lead's deadlines, and src/timekeeper.stet acts on them. For mail, src/prompts.stet and src/notices.stet say when, src/letters.stet says what, and src/postman.stet sends it. src/invitations.stet keeps track of whether an invitation went.
- site/src/ is the page, which starts in app.stet, and writes downloads in download.stet. share/ has the types that both sides use.
- src/studio.tests sets up the people whom the other tests use. src/plain.tests is the model, and src/stories.tests draws its steps.

The page uses Stet's look, data table, pagination, diff view, tabs, dialog, menus, icons and avatars. Deadlines use the browser's own date and time field. It leaves out toasts, since each change shows where it was made. People and the ballot roster are plain lists and not data tables, since they have no columns to sort.

## Putting it online
For a hosting service, run `stet release --verify --target x86_64-linux-gnu` and then `stet deploy docker`, which adds a Dockerfile and out/backup. Ship everything in out/, and give it these settings. `stet doc DEPLOY BACKUPS` has the rest.
- HOST=0.0.0.0 serves other machines, and PORT is 8080 by default. HOSTS lists the names that people call it by, separated by commas, such as notes.example.com or a router's nas.lan or nas.fritz.box. The server refuses any other, apart from an address or a local name such as localhost.
- STET_BEHIND_PROXY=https says that a proxy in front of it handles TLS. With no proxy, as on a local network, set it to `none`. Passwords and cookies then travel unencrypted.
- DATA is the folder that it saves in, which has to be on a disk that lasts. After the first start, set DATA_THERE=1, so that it won't start empty if that disk is missing. Back it up with `out/backup --from FOLDER --to NEW_FOLDER`, and never with cp.
- ADMIN_EMAIL and ADMIN_PASSWORD add an admin. Use an address that's yours, since its mail can reset the password. If no admin can sign in, a new address adds another.
- SMTP is the mail relay's HOST:PORT, and SMTP_LOGIN is user:password@HOST if it needs a login. MAIL_FROM is the sender's address, and SITE_URL is where a mail's links lead.
- Polish time comes from a copy of the tz database in the build, so rebuild with a newer one if Poland changes its clocks' rules. A download's days use the browser's own copy.
