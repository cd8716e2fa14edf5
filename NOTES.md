# Notes

These are the rules that must always hold, and then the others that neither SPEC.md nor README.md gives. No question about the spec is open.

## Rules that always hold
1. A date works only when every essential guest says yes and the turnout is reached. Neither an offer to rearrange nor a missing answer counts as yes.
2. A date is one ask away when it doesn't work, and would if one guest who answered "could rearrange" said yes. Only such a guest is asked to rearrange, only the organizer asks, and only that guest replies.
3. A date is fixed only if it works at that moment and hasn't passed, whatever the organizer's screen showed.
4. Only guests change their own answers. Nobody joins or leaves for someone else, renames them or takes over their place.
5. No account has two places on a guest list, and the organizer never takes one that's kept for a guest, even by a match.
6. Only the organizer changes the details, the answer-by day, the dates, the turnout or who is essential, says who a named guest is, removes a guest, fixes or reopens the date, or deletes the gathering.
7. Only a guest who has joined and not left has answers or requests, and only for listed dates. The fixed date is always listed.
8. Nobody changes a personal link or moves a date, even by changing its time zone, and no id is used twice.
9. An answer, a request or a reply that's accepted is saved as it was sent. It stays until it's replaced, or its guest or its date goes. Only a waiting request can be withdrawn, by the organizer.
10. Only a joined guest who owes an answer is reminded, and only by the organizer or the day that the organizer set. No account is reminded twice within 24 hours for one gathering, even across a restart, or if it leaves or is removed and comes back.
11. No reminder or answer-by day changes an answer, a request or whether a date works, or gives away anything about the stars, the turnout or other guests.
12. The guest who is picked in a match keeps every answer, request, reply and reminder. No star is lost on the way, nor a name that a guest was invited under.
13. No mail goes to someone who has left or been removed, or gives away a star, the turnout or another guest's answer.
14. Nobody is mailed the same kind of news about a gathering twice within ten minutes, even after an outage, and news that still holds isn't lost by waiting its turn. The one exception is a mail whose arrival is unknown, because the server or the connection died just as the relay took it. That's sent again, since a second copy does less harm than none.

| Who | Sees | Does |
|-|-|-|
| A visitor | The sign-in screen | Creates an account, or signs in |
| Anyone signed in | Only the gatherings that they organize or have joined | Starts a gathering |
| Someone signed in who has an invitation link | The title, the place, the note, the organizer's name, and whom the link is for | Joins |
| A guest | The details, the answer-by day, the dates, who said yes to each, the fixed date, and their own answers, requests and reminder, but not who is essential | Answers, replies to a request, and leaves |
| The organizer | All of their gathering, with each guest's chosen name but not their email address | Everything in rules 2, 6 and 10, and hands out the links |
| Staff and admins | Accounts, and no more of a gathering than anyone else | Invite and disable accounts |

## Other rules

### The guest list
- A guest whom the organizer names gets a personal link, which works for one account. It isn't used up by the organizer, or by someone who is already on the list. A named guest can be essential before they've joined, and no date works until they have.
- The group link lets anyone join, under any name, as a guest who isn't essential. That includes someone who was removed, until the organizer replaces the link. If a named guest joins by it, the place that was kept for them stays until the organizer matches or removes it.
- The organizer counts toward the turnout only if they put themselves on the list. They then answer like any guest.
- A guest who leaves loses their answers, but stays on the organizer's list with their star and names, so that an essential guest's leaving never makes a date work. Any link that works for them brings them back to their old place, including their own personal link after a match, or after the group link is replaced.
- Removing a guest who "hasn't joined yet" removes them even if they've joined and answered while that was on screen.
- A guest whose account is disabled still counts. Their yes stands, and they can be asked, though they get no mail and can't reply.
- A person's or a gathering's name can be in any script. On screen it reads in its own direction, and changes that of no other words.

### Dates and requests
- A date has passed once its start time has, or its whole day if it has no time, in the gathering's time zone. It then can't be added, answered or asked about.
- A plan or a choice of more dates that hasn't been sent stays on that device, for that account, until it's sent or discarded.
- Agreeing to a request changes that guest's answer to yes, and declining changes it to no. Answering yes or no for that date is a reply too.
- A guest has one request at a time for each date, and a reply goes to whichever is waiting, even if the screen showed an earlier one. Once they've replied, the organizer can ask again, which replaces that reply.
- While a date is fixed, guests can change their answer for that date alone, the dates can't be changed, and requests are put aside until it's reopened. The organizer sees every reply on its date's card meanwhile, even once that date has passed.
- A date that stops working after it's fixed stays fixed, since people have planned around it. The organizer is warned, and can reopen the choice.

### Chasing answers
- Everyone on the list, even a guest who hasn't joined, *owes* an answer for each upcoming date that they haven't answered, unless they've left or a date is fixed.
- A waiting date's card names those who owe it an answer, beginning with those whose no would send it further off. Of more than five it shows four, until the organizer asks for the rest.
- The organizer can remind one other guest, from that card or the guest list, or all of them at once, and is told who was reminded. Reminding someone who can't be is refused with the reason, and reminding all skips them. Someone who hasn't joined has their link to copy instead. The guest list shows when each was last reminded.
- A reminder shows on the guest's first screen and the gathering's whenever they owe an answer for a date that was listed when it was sent, unless they've left or been removed since. It counts all that they owe, including for dates added later, and reads the same however it was sent.
- The organizer may set an answer-by day when planning or later, and change or clear it. A day that's over can't be chosen, but one that's already set blocks no other edit. Everyone sees it on both screens while no date is fixed, and late answers count.
- At 09:00 that day, in the gathering's time zone, everyone who can be reminded is. If the server was down, that happens when it's back, unless the day is over. Choosing the day after that hour reminds nobody. If the day is put off by one after it has reminded, the next reminders wait up to a minute for those 24 hours to end.

### Saying who a named guest is: a match
- "Already here?" is beside the link of a named guest who hasn't joined, on the guest list and on a waiting date's card, unless there's nobody to pick. The organizer picks from the other guests who have joined and not left, sees what will happen, and confirms, even while a date is fixed.
- The named guest's row goes for good, which frees its place and ends its link. The picked guest's row stays where it is, and is essential if either was at that moment. It shows their own name and then each other one that they were invited under, once and in the order gained, as in "M (invited as Gran and Uncle Bo)".
- One guest can be picked for several named guests. If they already have a named place, by a personal link or an earlier match, the confirmation names it, and warns that one person's answers will stand for them all.
- A match is refused with the reason if either row has gone, the picked guest has left, or someone has used the named guest's link.
- No guest is told of a match, by mail or on screen, though a waiting request goes on saying truly whether it's decisive.

### Mail
- A mail has only the gathering's name, the kind of news and a link, and one about calling it off has no link. The news below is all that's mailed, and never to the person who caused it.
- A guest is mailed when dates are added, when they're asked to rearrange or reminded, and when the date is fixed or reopened. While a fixed date is still to come, they're also mailed when the place changes or the gathering is deleted, and the form and the confirmation say so.
- The organizer is mailed a reply, when a guest stops the fixed date from working, and once when the answer-by day ends with answers owed. They're also mailed when no date is fixed, no upcoming one works, and a guest's answer makes one work, unless that's a reply.
- Each kind of news goes at once, and rule 14's ten minutes count from when it really went, with no cap across gatherings. Repeats that have waited, for that or for the relay, come as one mail.
- Apart from new dates and replies, news that no longer holds when its turn comes isn't mailed. A change of place holds while a fixed date is still to come.
