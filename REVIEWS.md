# Reviews

## 2027-01-09, of 7e41486

Two bugs, both small. I found no wrong count, no lost data, and no vote or summary shown to someone who may not see it.

### What I tried
This was on the built server, with Chromium and a local mail relay, or in scenes where hours had to pass.
- **Callers:** a stranger, double clicks, a rewording racing two acceptances, three votes at once and then a kill and a restart, and two writers sharing a browser. I also watched a writer's live updates while another changed their vote, and they gave no sign of it.
- **Old screens:** a note on a summary that was being reworded, a switch of side with a form open, and two votes in a row on a slow network before a reload, a sign-out or a closed tab.
- **Deadlines:** half-filled fields, skipped and repeated hours, the years 0, 2040 and 9999, holds, and two screens editing at once.
- **Text:** Polish letters, emoji, markup and control characters, up to the longest allowed, across the page, downloads, mail and the canon's search.
- **Size:** 1,000 disputes with 200 invitees, and four summaries of 50 full wordings each.

### Bugs
**1. A lead can let in someone whom an admin has disabled, if that person hasn't joined yet.**
- **Input:** Lena, a lead who isn't an admin, invites cy@example.com. Before Cy joins, an admin chooses Disable for him under People. Lena chooses "Withdraw invitation" for him, and invites the same address again.
- **Right answer:** Cy stays out until an admin lets him in. NOTES.md says "Only an admin disables or enables anyone", and the app already refuses Lena's second invitation if she doesn't withdraw the first.
- **What it did:** Both steps went through. The admin's list changed from "writer, invited, disabled" to "writer, invited". Cy got a new link, chose a password, read a dispute and took a side in it.

**2. Once sides have locked on the lead's open page, its deadline form reports a clash with an edit that the lead wasn't making.**
- **Input:** Lena posts with deadlines of 12:00 for sides and 12:04 for voting, and each side gets a writer. She opens the dispute at 11:59 and touches nothing. The sides lock, and at 12:04 the dispute is held. Her page shows that, with an empty field for voting. Only then does she enter 9 March, 12:00, and press "Save deadlines".
- **Right answer:** It's saved and the hold ends, as NOTES.md says a new deadline does. Her screen was up to date, and nothing changed after she began typing. After a reload, the same steps work at the first press.
- **What it did:** "That wasn't saved, because this has changed since you opened it" and "This changed while you were editing", at every press. The dispute stayed held until she chose "Keep mine" and saved again.
- **A shorter way to see it:** Post with all three deadlines, press "Lock sides and start reviews", change the one for voting, and save. The first press is refused, and the second works. Nothing is lost in either case.

### For the owner to decide
I saw each of these. None breaks a rule in NOTES.md, but each could hurt someone.
1. **Most people's downloads lack summaries while a dispute is running.** During the reviews, someone with no side gets "(Private, so it's left out of this copy)" for all of them, where the ticket asks for each in full. That's the open question in NOTES.md. The lead's copy has them all, so handing it round shows allies each other's.
2. **A writer's words can pass for the download's own lines.** An argument that ends with "=== Result ===" and "Winner: She lives" looks like a result, in a dispute that has none. A summary that ends with "Accepted by Bartek" looks accepted, though "Not reviewed" follows it. Either could be pasted into the story bible.
3. **One writer can stall the page for those who review them.** With 50 wordings of 1,333 one-letter paragraphs each, an opponent's page took 31 seconds to open. With four such writers, the lead's took two minutes. It takes ill will, since as much ordinary prose took 3 seconds.
4. **A hold can blame a side for time when it couldn't review.** Adam saved a draft on 1 March. Sides locked at 12:00 on the 3rd, and the vote's deadline was 14:00. It was held because B owed reviews, which the page words as "summaries that had waited 24 hours or more". B had been able to read his for two hours.

These are already among the limits that README.md calls accepted, and are as it says:
- A side that returned both of its opponents' summaries won 1 to 0. That result also gave away its one voter's ballot.
- A lead with a side in someone else's dispute invited a second account, which accepted her summary.
- A lead closed a vote at 0 to 0. An admin then disabled her, took the dispute over and picked the winner.
- A stale "Leave this side" removed a writer who had left and come back.

## 2027-01-09, of 84b778a

I found no new bug. I looked where the review above didn't. No code has changed since, so its two bugs are still open.

### What I tried
This was on the built server, with Chromium and a local mail relay, or in scenes where hours had to pass.
- **Upgrades:** data from each of the four earlier releases, with a settled dispute, a vote under way, an unused invitation and a tab left open with a half-typed summary. All of it came through. A vote from a tab of the two oldest was refused with "Please reload", and the ballots that they had saved could still be changed.
- **Stored data:** a log cut in half or emptied, and a second server on the same folder. Each time, the server said why it wouldn't serve.
- **Accounts:** two admins demoting each other at once, 40 times, and restarts with ADMIN_EMAIL naming a disabled admin, a writer or an invitee. Also addresses in another case or with Polish letters, an expired invitation, and being demoted or disabled with a page open.
- **Posting and editing:** a reload, a closed tab, an ended session, a late reply and a stopped server, with the form filled in. The words came back or were quoted, and nothing was posted twice.
- **The page:** Back after signing out or with a confirmation open, and a deadline that comes during a confirmation or an offline vote. Also a summary's history, sorting the canon, nine tabs at once, and the screens at 360 pixels wide with long Polish names.
- **Mail:** one full mailbox and one address that hangs, among good ones. The others weren't held up, and all arrived once in the end. Invitations outlasted a relay that was down for 70 hours.
- **Size:** 120 writers in one dispute, with full summaries. The count and the changed minds matched my own, and 121 people were each told once.

I couldn't try a backup, since this copy of Stet lacks the tool behind `stet deploy docker`, or any browser but Chromium.

### For the owner to decide
I saw each of these. None breaks a rule in NOTES.md, but each could hurt someone.
1. **An invitation that the relay refuses is dropped, and the lead isn't told.** The relay answered "550 mailbox full" to Cy's. It was never tried again, and People showed "writer, invited" as usual. Only the server's log said so. Mail about disputes was refused in the same way, and arrived once the mailbox had room. Inviting again is the way out, if someone notices before sides lock.
2. **A late Enable undoes a newer Disable.** One admin's Enable for Ania was held up on the network for 20 seconds. Meanwhile another admin enabled her and disabled her again. She ended up enabled.
3. **Nothing points other leads to a dispute whose lead has gone.** With Lena made a writer, another lead's list still showed her disputes as "Voting" and "Led by Lena", with no mark or prompt. A takeover is offered only inside each one, so they could wait unnoticed.
4. **The canon's search misses some things that people would look for.** "Withdrawn" and "lead's call" found nothing, though the table had a row for each. Nor did the name of an option that had lost, so someone asking "didn't we turn that down?" is shown no match.
5. **With no proxy, six windows in view stall the app.** At a plain http address on a local network, with six of its pages visible at once in one browser, "Accept as fair" took over 20 seconds to arrive. Five were fine, and so were nine tabs with one in view.
