# State Their Case First

This is a web app in which a game studio's writers settle story disputes, such as whether a companion survives. They settle them by a vote, but a writer earns a ballot only by summarizing the other side's case so well that an opponent calls it fair.

## How a dispute runs
1. A narrative lead posts a question with two options. Each writer takes a side, and says why.
2. The lead locks the sides. Each writer summarizes the *other* side's case, and an opponent accepts the summary or returns it with a note.
3. The lead opens the vote. A writer whose summary has been accepted can vote for either option.
4. The lead closes the vote, and decides it if it's tied. Everyone sees the result and how many changed their minds, and it joins the canon, which is a searchable record of past disputes.

The lead can give each of the first three stages a deadline. The dispute then moves on by itself, or is held if moving on would be unfair. People are mailed when it's their turn, and anyone in the room can download a dispute as text. [NOTES.md](NOTES.md) has the rules in full.

## Your first dispute
You need Stet, and Node 22.15 or later. Start the server from this folder:

    ADMIN_EMAIL=admin@example.com ADMIN_PASSWORD=a-long-password stet run

It saves in the folder data/, and prints each mail in the terminal in place of sending it. You'll play three people, so give each a browser profile of their own, or sign out and in between the steps.

1. Open http://127.0.0.1:8080, and sign in with that address and password. You're the admin, who is also a lead.
2. Under **People**, enter `Ania` and `ania@example.com`, and press **Invite**. Do the same for `Bartek` and `bartek@example.com`.
3. Under **Disputes**, press **Post a dispute**. Ask `Does Jagna survive the siege?`, with `She dies` as option A and `She lives` as option B, and press **Post**.
4. As Ania, find her mail in the terminal, and open the link that's between its quotes. Enter `a-long-password`, press **Set password** and **Sign in with it**, and sign in. Do the same as Bartek.
5. As Ania, open the dispute, and press **Side with “She dies”** and then **State their case**. Write `Living with it is the harder story.` and press **Save draft**.
6. As Bartek, do the same with **Side with “She lives”**, and write `The siege has to cost something.`
7. As the admin, open the dispute, and press **Lock sides and start reviews** and then **Lock them**.
8. As each writer, press **Review 1 summary** and then **Accept as fair**. Both have now earned a ballot.
9. As the admin, press **Open the vote**.
10. As each writer, press **Cast your ballot** and choose **She lives**.
11. As the admin, press **Close the vote** and then **Close and count**.

The page shows “She lives” with “Won the vote, 2 to 0.” It counts one changed mind, which is Ania's.

## What's proved
`stet prove` proves what follows for every input. It trusts Stet's store and sign-in, covers only calls that return, and says nothing of data that an earlier release saved.

**The vote is fair.** Nobody takes a side, words a summary, reviews one or votes for someone else. Sides never change once they're locked, and the lead has none. Only an opponent can accept a summary, and only in its current wording, and rewording it takes the acceptance away. The result has one vote for each ballot whose writer's current summary an opponent accepted, and its changed minds are those that went against their writer's starting side. The option with more votes wins, the lead picks only in a tie, and the count never changes afterward.

**Fair calls go through.** An opponent can accept a current wording that nobody has accepted, or return it once. A writer can cast an earned vote unless it would replace one that their screen didn't know of. The lead can open the vote, break a tie, and close the vote if the earned and cast ballots are as their screen reports. Once an open dispute's lead has gone, another who has no side in it can take over. Each of these waits a moment if a deadline has just come.

**Only the right person or a deadline changes things.** Only its own lead edits a dispute or sets its deadlines, and nobody replaces a lead who is still there. Only that lead or a deadline moves it on, and it never goes back a stage. Once a deadline has come, no side, summary or ballot changes until the server has acted on it. The server then holds the dispute for just the reasons in NOTES.md, and otherwise moves it on. Wordings and notes are never altered or removed after the lock. Only an admin disables or enables someone, or withdraws a disabled person's invitation. Only an admin renames someone who has joined, though for invitations that rests on a check at every call.

**Secrets stay secret.** What the server sends for a dispute, a summary's history, the list of disputes or the canon doesn't depend on how anyone else voted, apart from the result. Nor does it depend on the words or notes of a summary that its reader may not read. That proof doesn't hide whether a summary exists, was returned or was accepted, or who accepted it. A mail about a dispute doesn't depend on how anyone voted, on any summary's words or on the options. It goes only to the person whom it's for, and only if they've joined, aren't disabled and want mail. These proofs are about what a reply says, and not how long it takes.

**A download is faithful.** Its text has the question, the pitches, the arguments and the summaries that the server sent, whole and unchanged, and the winner that it works out is the right one.

The compiler also checks that only voting makes a ballot, that only its voter and the count open one, and that only one function asks for password links.

## What's only tested
- Everything on the page is only tested, including its figures, which buttons it offers, what it reports having shown, and that typing isn't lost. So are a download's names, labels and figures, and that its text reaches the file.
- Tests check who can sign in and who gets which role, that a disabled person stays out, and that a password link reaches only its own mailbox.
- Tests check that mutations' replies and the queries about accounts give no secret away.
- Tests check which mail is sent and when, which invitations are marked as not delivered, and that deadlines come on time, in Polish time.
- Tests check that the other fair calls go through, such as posting a dispute or saving a summary, and what happens in races, lost replies and crashes.

The tests also play long random stories against both the server and a plain model of the rules, and follow the example above. `stet test --scripts` runs them all.

## Limits that the owner has accepted
- Leads are trusted to invite real people. A second account could accept its owner's summary, but everyone would see its name on the roster.
- Admins are trusted fully. One could rename anyone, disable a writer during a vote, or disable a lead and then take over their dispute, tie and all.
- The lead may close a vote early, and picks in a tie, even at 0 to 0. So a lead can decide alone, and the result shows that.
- A dispute whose lead has gone waits for an admin if every other lead has a side in it.
- Nobody overrules a side that accepts no summary, and nobody joins after the lock.
- A late change of side isn't refused as a late vote is. A held-up Switch or Leave goes through if the writer's side and words are again as its screen showed them, and a quick second press may be refused on a slow network. A side can be seen and put right until the lock.
- A summary has at most 50 wordings, two people may share a name, and the app's own words are in English.
- A download has only the summaries that its reader may read, and an accepted one that's left out says just "Accepted".
- People's words can imitate a download's own lines.
- The 24 hours behind a hold run from when a wording was saved, even as a draft.
- A bounce that comes after the relay has taken an invitation can't be seen, so that invitation looks sent.
- A held-up Enable can undo a newer Disable.
- That a dispute can be taken over shows only inside it.
- Over plain http, six windows in view can delay a save.
- Votes are private, though the result can give some away, as follows.

## Where a vote's secrecy stops
Votes are private, but not anonymous. The result says how many from each starting side voted each way, and the roster says whose ballots were counted. So:
- If a side's counted ballots all went one way, everyone knows each of those votes, however large the side is.
- Writers know their own votes, and can subtract them. Someone who was alone on their side in voting as they did knows how all their allies voted.
- The lead sees who has voted, and picks when to close. Closing when a side has cast one ballot gives that ballot away. A deadline can close a vote at such a point too.

Hiding each side's figures wouldn't help, since they follow from the score, the number of changed minds and the roster. Whoever has the server's disk or a backup can read every ballot and summary. A dispute's question goes out by mail, so the relay and each mailbox have that. Whoever is handed a download can read all that its maker could.

## Putting it online
For a hosting service, run `stet release --verify --target x86_64-linux-gnu` and then `stet deploy docker`, which adds a Dockerfile and out/backup. Ship everything in out/, and give it these settings. `stet doc DEPLOY BACKUPS` has the rest.
- HOST=0.0.0.0 serves other machines, and PORT is 8080 by default. HOSTS lists the names that people call it by, separated by commas, such as notes.example.com or a router's nas.lan or nas.fritz.box. The server refuses any other, apart from an address or a local name such as localhost.
- STET_BEHIND_PROXY=https says that a proxy in front of it handles TLS. With no proxy, as on a local network, set it to `none`. Passwords and cookies then travel unencrypted.
- DATA is the folder that it saves in, which has to be on a disk that lasts. After the first start, set DATA_THERE=1, so that it won't start empty if that disk is missing. Back it up with `out/backup --from FOLDER --to NEW_FOLDER`, and never with cp.
- ADMIN_EMAIL and ADMIN_PASSWORD add an admin. Use an address that's yours, since its mail can reset the password. If no admin can sign in, a new address adds another.
- SMTP is the mail relay's HOST:PORT, and SMTP_LOGIN is user:password@HOST if it needs a login. MAIL_FROM is the sender's address, and SITE_URL is where a mail's links lead. Without them the server starts, but nobody can be invited or reset a password.
- Polish time comes from a copy of the tz database in the build, so rebuild with a newer one if Poland changes its clocks' rules. A download's days use the browser's own copy.

## Changing it
[AGENTS.md](AGENTS.md) says where things are in the code. The page uses Stet's ready-made parts wherever one fits. It has no toasts, since each change shows where it was made, and People and the roster aren't data tables, since they have no columns to sort.
