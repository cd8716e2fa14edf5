# Notes

## Open questions
- Should deleting mail the guests if the choice was reopened just before, and "The date is open again" hasn't reached them yet? Nobody is mailed, since no date is fixed, and the mail that was waiting goes with the gathering. So after an outage, or a second reopening within ten minutes, a guest's last mail can still be "A date has been fixed".

## Rules that always hold
1. A date works only when every essential guest says yes and the turnout is reached.
2. An offer to rearrange never counts as yes. Nor does a missing answer.
3. A date is one ask away when it doesn't work, and would if one guest who could rearrange said yes.
4. Only guests change their own answers, and only the guest who was asked replies to a request.
5. Nobody takes over a place on the guest list that's someone else's, and nobody joins or leaves for someone else.
6. A date is fixed only if it works at that moment and hasn't passed, whatever the organizer's screen showed.
7. Only the organizer changes the details, the answer-by day, the dates, the turnout or who is essential, removes a guest, fixes or reopens the date, or deletes the gathering.
8. Only the organizer asks someone to rearrange, and only someone whose yes would rescue that date.
9. No account has two places on a guest list, and the organizer never takes one that's kept for a guest.
10. Only a guest who has joined and not left has answers or requests, and only for listed dates. The fixed date is always listed.
11. Nobody renames another guest, changes a personal link or moves a date, even by changing its time zone, and no id is used twice.
12. An answer, a request or a reply that's accepted is saved as it was sent. It stays until it's replaced, or its guest or its date goes. Only a waiting request can be withdrawn, by the organizer.
13. No reminder or answer-by day changes an answer, a request or whether a date works.
14. Only a joined guest who owes an answer is reminded, only by the organizer or the day that the organizer set, and never twice within 24 hours for one gathering, even across a restart.
15. What a reminder says gives away nothing about the stars, the turnout or other guests.
16. Only the organizer says who a named guest is.
17. The guest who is picked keeps every answer, request, reply and reminder, and no star is lost on the way, nor a name that a guest was invited under.
18. No mail goes to someone who has left or been removed, or gives away a star, the turnout or another guest's answer.
19. Nobody is mailed the same kind of news about a gathering twice within ten minutes, even after an outage, and news that still holds isn't lost by waiting its turn. The one exception is a mail whose arrival is unknown, because the server or the connection died just as the relay took it. That's sent again, since a second copy does less harm than none.

| Who | Sees | Does |
|-|-|-|
| A visitor | The sign-in screen | Creates an account, or signs in |
| Anyone signed in | Only the gatherings that they organize or have joined | Starts a gathering |
| Someone signed in who has an invitation link | The title, the place, the note, the organizer's name, and whom the link is for | Joins |
| A guest | The details, the answer-by day, the dates, who said yes to each, the fixed date, and their own answers, requests and reminder | Answers, replies to a request, and leaves |
| The organizer | All of their gathering | Everything in rules 7, 8, 14 and 16, and hands out the links |
| Staff and admins | Accounts, and no more of a gathering than anyone else | Invite and disable accounts |

## Other rules
- A guest whom the organizer names gets a personal link, which works for one account. They can be essential before they've joined, and no date works until they have.
- The group link lets anyone join, as a guest who isn't essential. That includes someone who was removed, until the organizer replaces the link.
- If a named guest joins by the group link, the place that was kept for them stays until the organizer says who they are, or removes it. A personal link isn't used up by the organizer, or by someone who is already on the list.
- A guest who leaves loses their answers but stays on the organizer's list, so that an essential guest's leaving never makes a date work. They aren't counted as yet to answer. Any link that works for them brings them back to their old place, including their own personal link after the group link is replaced.
- Removing a guest or a date removes its answers and requests too.
- Dates and times are in the time zone where the gathering was created. A date has passed once its start time has, or its whole day if it has no time. It then can't be added, answered, asked about or fixed.
- Agreeing to a request changes that guest's answer to yes, and declining changes it to no. Answering yes or no for that date is a reply too.
- A guest has one request at a time for each date. Once they've replied, the organizer can ask again, which replaces that reply.
- While a date is fixed, guests can change their answer for that date alone, the dates can't be changed, and waiting requests are put aside until it's reopened. The organizer sees every reply on its date's card meanwhile, even once that date has passed.
- A gathering has up to 30 dates and 100 guests, and a person organizes up to 200 gatherings.
- A guest is mailed when dates are added, when they're asked to rearrange or reminded, and when the date is fixed or reopened. The organizer is mailed a reply, when a guest stops the fixed date from working, and when the answer-by day ends with answers owed. They're also mailed when no date is fixed, no upcoming one works, and another guest's answer makes one work, unless that's a reply. A mail has only the gathering's name, the kind of news and a link.
- While a date is fixed and hasn't passed, changing the place or deleting the gathering mails each guest who has joined and not left, apart from the organizer, and the form and the confirmation say so. The mail that it's been called off has no link. A change of place is only mailed if a fixed date is still to come when its turn does. No other detail is mailed, and at other times neither is deleting.
- A person is mailed each kind of news about a gathering at once, and then no sooner than ten minutes after the last such mail really went. Repeats that have waited, for that or for the relay, come as one mail. Apart from new dates and replies, news that no longer holds when its mail is due isn't mailed.
- A person's or a gathering's name can be in any script. On screen it reads in its own direction, and changes that of no other words. It's saved as it was typed.
- A plan or a choice of more dates that hasn't been sent stays on that device, for that account, until it's sent or discarded.

### Chasing answers
- A guest, even one who hasn't joined, *owes* an answer for each upcoming date that they haven't answered, unless they've left or a date is fixed. So does an organizer who is on the list.
- A date that neither works nor is one ask away is "Waiting on answers" if it would be either once everyone who owes it an answer said yes. Its card names them. First, and marked, come those whose no would send it further off. Of more than five it shows four, until the organizer asks for the rest.
- The organizer can remind any other guest who has joined and owes an answer, from that card or the guest list, or all of them at once, and is told who was reminded. Reminding someone who can't be is refused with the reason, and reminding all skips them. Someone who hasn't joined has their link to copy instead.
- The 24 hours between reminders go by the account, so they hold for a guest who leaves, or is removed, and comes back. The guest list shows when each was last reminded.
- A reminder shows on the guest's first screen and the gathering's whenever they owe an answer for a date that was listed when it was sent, unless they've left or been removed since. It counts all that they owe, including for dates added later, and reads the same however it was sent. If its mail is still waiting when the next is sent, the two come as one.
- The organizer may set an answer-by day when planning or later, and change or clear it. It goes by the gathering's time zone. A day that's over can't be chosen, but one that's already set blocks no other edit. Everyone sees it on both screens while no date is fixed.
- At 09:00 that day, everyone who can be reminded is. If the server was down, that happens when it's back, unless the day is over. Choosing the day after that hour reminds nobody. If the day is put off by one after it has reminded, the next reminders wait up to a minute for those 24 hours to end.
- If answers are still owed when the day ends, the organizer is mailed once. Nothing closes, and late answers count.

### Saying who a named guest is
- "Already here?" is beside the link of a named guest who hasn't joined, on the guest list and on a waiting date's card, unless there's nobody to pick. The organizer picks from the other guests who have joined and not left, sees what will happen, and confirms. The app never guesses from names.
- The picked guest's row stays where it is, under their own name, with each name that they were invited under in the order gained, as in "M (invited as Gran and Uncle Bo)". Repeats and their own name are left out. It's essential if either row is at that moment. It keeps the names and the star through leaving and coming back, and any personal link of its own still works.
- One guest can be picked for several named guests. If they already have a named place, by a personal link or an earlier match, the confirmation names it, and warns that one person's answers will stand for them all.
- The named guest's row goes, so it owes nothing and frees its place, and its link stops working. There's no undo.
- It works while a date is fixed. Nobody is mailed, and no guest's screen changes, except that a waiting request goes on saying truly whether it's decisive.
- It's refused with the reason, and nothing changes, if either row has gone, the picked guest has left, or someone has used the named guest's link.

### Settled by the owner
- Only a guest who answered "could rearrange" can rescue a date. A no is taken as a no, and silence as silence.
- The organizer counts toward the turnout only if they put themselves on the guest list. They then answer like any guest.
- The organizer can't say that a named guest is the organizer. One who has named themselves can star their own row and remove the other.
- Guests aren't told who is essential, since that also says who isn't. A guest who is asked to rearrange does learn that their yes would make that date work, and anyone can tell that a date which was fixed without someone didn't need them.
- A waiting request goes on saying whether it's decisive, so that nobody rearranges for nothing. A guest who watches that change may work out that someone is essential, or what turnout is needed.
- A date that stops working after it's fixed stays fixed, since people have planned around it. The organizer is warned, and can reopen the choice.
- The organizer sees only the name that an account chose, and not its email address. So anyone with the group link can join as "Gran", or join again under a second account.
- A removal or a reply isn't refused if things changed while it was on screen. Removing a guest who "hasn't joined yet" removes them even if they've just joined and answered, and a reply goes to whichever request is waiting.
- A guest whose account is disabled still counts. Their yes stands, and they can be asked though they can't reply.
- Mail is paced for each gathering, and isn't capped for each account.
- Rows from a backup aren't examined when the server starts, which isn't worth more access to private data.
