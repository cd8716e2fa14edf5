# Reviews

## 2027-01-08, at db6dc28
Two small bugs. Nothing lost data, showed a secret or broke a rule in SPEC.md.

### What I tried
- **The built server,** with a real mail relay: 7,200 random joins, answers, stars, removals, matches and fixes, checked against a model of my own; a match racing the link's use and the guest's leaving; a stranger, a guest and an admin trying to match; a repeated match across a kill; odd titles and time zones; years 0 and 9999, and the hours when clocks change; an address that the relay refuses among good ones.
- **The largest input:** 100 signed-in guests answered 30 dates, eight at a time, and all of it survived a kill. The organizer's screen took 17 ms, and a first screen with 200 gatherings 43 ms.
- **The page,** in scenes: double presses; late, lost and repeated calls; going offline; dialogs that go stale; drafts across tabs, gatherings and accounts; the longest text on a phone; a mail outage; and putting off an answer-by day.
- **Not tried:** importing the calendar file into a calendar app, and restoring a backup.

### Bugs
1. **After a mail outage, the same news comes about once a minute.**
   - Input: with a guest on the list and the relay down, the organizer adds a date six times, 11 minutes apart. The relay then comes back.
   - Right: at most one such mail in any ten minutes. NOTES.md says that each kind of news is mailed "at most every ten minutes", and that "repeats in between come as one mail".
   - Seen: the guest got six "There are new dates to answer" mails within six minutes. So did the organizer with "The fixed date has stopped working", when an essential guest had backed out six times.
   - To see it, give this to `stet eval src/main.stet`. It prints 6.

     ```
     import ./cast { start_party, march }
     import server/scenarios { checkpoint, set_peer }
     p = start_party(); set_peer("smtp", :down); for d in 10..16 { p.oz.send(Server.dates.add(p.id, [march(d)])); wait(11m) }; c = checkpoint(); set_peer("smtp", :ok); for _ in 0..8 { wait(1m) }; c.outgoing_calls("MAIL Meg@example.com").size
     ```
2. **A refusal's screen has two top bars.** This is only looks.
   - Input: someone who is signed in opens a link that doesn't work, such as Gran's after a match. Or a guest is removed while the gathering is open.
   - Right: the message under one bar, as on every other screen.
   - Seen: a second "One Ask Away" bar, in a white box under the first. The message itself is right.

### For the owner to decide
I saw each of these. They're allowed by NOTES.md, but could hurt someone.
1. **Two guests with the same name can't be told apart in a match.** Two accounts named Meg join, and one says no and the other yes. The picker and the confirmation read the same for both. Pick the wrong one, and the date works and can be fixed though Gran said no. The star can be moved by hand, but the match can't be undone. Should the dialog show their answers, or when they joined?
2. **One guest can be matched to two essential people, with no warning.** Gran and Uncle Bo are both starred. Say that Gran is Meg, and then that Uncle Bo is. Meg's one yes now stands for both, the date works, and Gran's name is gone from the list. The picker says "Meg (invited as Gran)", but the confirmation doesn't mention Gran. This is close to the second open question in NOTES.md.
3. **An answer-by day can silently remind nobody.** In Berlin, let March 27, 2027 remind, and then put it off to the 28th, when the clocks go forward. Its 09:00 is only 23 hours later, so everyone is skipped, though the form says that they're "reminded at 09:00 that day". The same steps a week earlier remind them again. Should the day wait until the 24 hours are up?
4. **A match can show on another guest's screen,** though the ticket says that guests are shown nothing about it. Al's waiting request turned decisive when Gran was matched to Meg, who had said yes.
5. **The organizer can't say that a named guest is themselves,** though the ticket offers everyone who has joined. This is the first open question in NOTES.md.

The owner has already settled these, and they're still so:
- Removing a guest who "hasn't joined yet" removes one who has just joined. If she's essential and has said no, the date then works without her.
- A yes to a request that said "I'll drive you" is saved as the reply to a later one that says "No lift after all".
- A person with two accounts counts twice, and a disabled account's yes lets a date be fixed.

## 2027-01-08, at 5f895ba
A second look at the same code, where the review above didn't go. Three small bugs, and its two are still open. Nothing lost saved data, showed a secret or let a date be fixed that didn't work.

### What I tried
- **The built page in Chromium, against the built server,** with real keys, clicks and taps: half-typed times and days; odd turnouts and overlong notes; two plans in two tabs; replies typed to several requests across reloads; nine tabs at once; signing out and going back; plain HTTP under a LAN name; 13 browser languages; dark mode, high contrast and narrow phones; and the table of 100 guests and 30 dates, sorted and changing while open. In scenes, up to about 6,000 random steps in three tabs caused no panic.
- **Time zones:** in each of the 418 that Chromium lists, a 19:00 date starts when Chromium says it does, in July and in December.
- **The real clock:** 198 answer-by days came due at the same moment, just after a restart. Each mail went once, none went again after a kill, and an open screen showed its reminder. A date that passed while "Fix it" was on screen was refused.
- **Accounts:** inviting or joining with a taken address, staff acting on an admin's invitation, a link used twice, and old sessions after a new password or disabling.
- **Settings and the data folder:** missing or wrong settings, a second server on the same folder, and a copy of a stopped server's folder, also through a link. A journal that's cut short or has a flipped bit stops the server from starting, with the reason.
- **Not tried:** `out/backup` and the Dockerfile, since `stet deploy docker` needs a tool that this machine lacks, as does `--verify`. I read the downloaded calendar file, but had no calendar app to import it into.

### Bugs
1. **While a date is fixed, the organizer is mailed about a reply that no screen shows.**
   - Input: Friday is one yes short, and Ann asks both Bo and Di. Bo agrees, and Ann fixes Friday. An hour later Di answers no, under "Your answer".
   - Right: either no such mail, since NOTES.md says that requests are put aside while a date is fixed, or a screen that shows the reply.
   - Seen: Ann is mailed "Your request has a reply". The screen that it links to has no request and no reply, and doesn't name Di. Di's no is only a cell in the Answers table.
   - To see it, give this to `stet eval src/main.stet`. It prints that mail's first line, and `false`.

     ```
     import ./cast { nearly_working_supper }
     import server/scenarios { checkpoint }
     s = nearly_working_supper(); s.ann.send(Server.guests.set_essential(s.id, 4, false)); for guest in [4, 6] { s.ann.send(Server.asks.send(s.id, 1, guest, "")) }; s.bo.send(Server.asks.reply(s.id, 1, true, "")); s.ann.send(Server.fixing.fix(s.id, 1)); wait(1h); c = checkpoint(); s.di.send(Server.answers.set(s.id, 1, :no)); wait(1m); (c.outgoing_calls("MAIL Ann@example.com").map(m => m.body.lines()[0]), s.ann.open_tab("/gatherings/{s.id}").screen().contains("Di"))
     ```
2. **One guest's name can turn other guests' names and answers backwards.**
   - Input: someone creates an account whose name is U+202E, the right-to-left override, followed by "eneB". They join before Meg. Both are essential, and say yes to one date and no to another. The first is fixed.
   - Right: a name changes nothing but itself, so the lines end in "and Meg" and "and Meg (said no)."
   - Seen, in Chromium: the fixed date's yeses have "geM dna", and the other date's card has ".(on dias) geM dna". The figures stay right. It takes a prank or a pasted name.
3. **On a phone that's 320 pixels wide, "No" sticks out of each date's card.** This is only looks.
   - Input: a guest opens a gathering at that width.
   - Right: the three answers fit in the card, as they do at 344 and wider.
   - Seen: "No" ends 16 pixels past the card and 3 past the screen, so the page scrolls sideways.

### For the owner to decide
I saw each of these. NOTES.md and README.md don't rule them out, but they could hurt someone.
1. **Guests aren't told when a fixed gathering is deleted or its place changes.** Nobody is mailed, so someone who has it in their calendar still turns up. The dialog for deleting doesn't warn that nobody will be told. Should these be mailed?
2. **A plan made away from home gets the wrong time zone for good.** Oz, in New York, plans a dinner in Berlin at 7:00 PM. Neither the form nor his gathering's screen names a zone. Meg, in Berlin, sees "7:00 PM" and a small "America/New York time", and for her calendar it starts at 01:00 the next day. The only cure is to start again. Should the form show the zone, and let it be chosen?
3. **Fixing the date hides what a guest wrote back.** Al agrees with "I need a lift". Once that date is fixed, his words are on none of the organizer's tabs, and reopening to read them mails everyone.
4. **A word back can be dropped without warning.** Meg types "Only if I get a lift" in a request, and presses that date's "Yes" in the list below. The request goes, and the organizer gets a plain yes.
5. **A second tap can agree to a second request.** With two waiting, the next card takes the first one's place, with "Yes, I'll be there" under the finger. A quick double tap is ignored, but taps 0.7 seconds apart said yes to both dates.
6. **A forwarded personal link gives its star to the wrong person.** Al opens Gran's link and says yes. Gran is refused, joins by the group link, and says no. The date is under "Works now", and only "Al (invited as Gran)" on the guest list shows why. "Already here?" isn't offered, so the star has to be moved by hand. README.md names this gap. Should joining ask "Are you Gran?"
7. **Nobody can correct their name.** Someone whom staff invite as "Grna" is "Grna" on every guest list, and the first admin organizes as "Admin".
8. **A date that's fixed anew may not update a calendar.** Its file has the same UID as the old date's and no SEQUENCE, which is how RFC 5545 marks a revision. A timed event also has no end. I saw only the files, so try this in a calendar app.
9. **Mail and reminders can be lost unseen.** After a relay outage of 74 hours, "A date has been fixed" never came, though it did after 70. And the third question above needs no change of clocks: if the server was down until 09:05 on the answer-by day, putting the day off by one reminds nobody.

For whoever runs it: two minutes after an ordinary mail, the log says of `news_pauses` that "whatever should handle it is down, is rejecting it or is falling behind". Nothing is wrong, but a real mail outage is reported in the same words.
