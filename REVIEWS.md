# Reviews

## 2027-01-08, at db6dc28
Two small bugs. Nothing lost data, showed a secret or broke a rule in SPEC.md.

### What I tried
- **The built server,** with a real mail relay: 7,200 random joins, answers, stars, removals, matches and fixes, checked against a model of my own; a match racing the link's use and the guest's leaving; a stranger, a guest and an admin trying to match; a repeated match across a kill; odd titles and time zones; years 0 and 9999, and the hours when clocks change; an address that the relay refuses among good ones.
- **The largest input:** 100 signed-in guests answered 30 dates, eight at a time, and all of it survived a kill. The organizer's screen took 17 ms, and a first screen with 200 gatherings 43 ms.
- **The page,** in scenes: double presses; late, lost and repeated calls; going offline; dialogs that go stale; drafts across tabs, gatherings and accounts; the longest text on a phone; a mail outage; and putting off an answer-by day.
- **Not tried:** importing the calendar file into a calendar app, and restoring a backup.

### Bugs
1. **After a mail outage, the same news comes about once a minute.**
   - Input: with a guest on the list and the relay down, the organizer adds a date six times, 11 minutes apart. The relay then comes back.
   - Right: at most one such mail in any ten minutes. NOTES.md says that each kind of news is mailed "at most every ten minutes", and that "repeats in between come as one mail".
   - Seen: the guest got six "There are new dates to answer" mails within six minutes. So did the organizer with "The fixed date has stopped working", when an essential guest had backed out six times.
   - To see it, give this to `stet eval src/main.stet`. It prints 6.

     ```
     import ./cast { start_party, march }
     import server/scenarios { checkpoint, set_peer }
     p = start_party(); set_peer("smtp", :down); for d in 10..16 { p.oz.send(Server.dates.add(p.id, [march(d)])); wait(11m) }; c = checkpoint(); set_peer("smtp", :ok); for _ in 0..8 { wait(1m) }; c.outgoing_calls("MAIL Meg@example.com").size
     ```
2. **A refusal's screen has two top bars.** This is only looks.
   - Input: someone who is signed in opens a link that doesn't work, such as Gran's after a match. Or a guest is removed while the gathering is open.
   - Right: the message under one bar, as on every other screen.
   - Seen: a second "One Ask Away" bar, in a white box under the first. The message itself is right.

### For the owner to decide
I saw each of these. They're allowed by NOTES.md, but could hurt someone.
1. **Two guests with the same name can't be told apart in a match.** Two accounts named Meg join, and one says no and the other yes. The picker and the confirmation read the same for both. Pick the wrong one, and the date works and can be fixed though Gran said no. The star can be moved by hand, but the match can't be undone. Should the dialog show their answers, or when they joined?
2. **One guest can be matched to two essential people, with no warning.** Gran and Uncle Bo are both starred. Say that Gran is Meg, and then that Uncle Bo is. Meg's one yes now stands for both, the date works, and Gran's name is gone from the list. The picker says "Meg (invited as Gran)", but the confirmation doesn't mention Gran. This is close to the second open question in NOTES.md.
3. **An answer-by day can silently remind nobody.** In Berlin, let March 27, 2027 remind, and then put it off to the 28th, when the clocks go forward. Its 09:00 is only 23 hours later, so everyone is skipped, though the form says that they're "reminded at 09:00 that day". The same steps a week earlier remind them again. Should the day wait until the 24 hours are up?
4. **A match can show on another guest's screen,** though the ticket says that guests are shown nothing about it. Al's waiting request turned decisive when Gran was matched to Meg, who had said yes.
5. **The organizer can't say that a named guest is themselves,** though the ticket offers everyone who has joined. This is the first open question in NOTES.md.

The owner has already settled these, and they're still so:
- Removing a guest who "hasn't joined yet" removes one who has just joined. If she's essential and has said no, the date then works without her.
- A yes to a request that said "I'll drive you" is saved as the reply to a later one that says "No lift after all".
- A person with two accounts counts twice, and a disabled account's yes lets a date be fixed.
