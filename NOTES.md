# Notes

## Open questions
The brief leaves these open. Each has the answer that the app gives today.

- **Who can rescue a date?** Only a guest who answered "could rearrange". A no is taken as a no, and silence as silence.
- **Does the organizer count toward the turnout?** Only if they put themselves on the guest list. They then answer like any guest.
- **May guests know who is essential?** No, since that also says who isn't. A guest who is asked to rearrange does learn that their yes would make that date work, and anyone can tell that a date which was fixed without someone didn't need them.
- **Should a waiting request go on saying whether it's decisive?** It does, so that nobody rearranges for nothing. But a guest who leaves it waiting can watch that change as others say yes or back out, and so may work out that one of them is essential, or what turnout is needed. The alternative is to say only that it was decisive when it was sent.
- **What if a date stops working after it's fixed?** It stays fixed, since people have planned around it. The organizer is warned, and can reopen the choice.
- **Should the organizer see who a guest really is?** They see only the name that an account chose, so anyone with the group link can join as "Gran", or join again under a second account. The alternative is to show the organizer each guest's email address.
- **Should a removal or a reply be refused if things changed while it was on screen?** It isn't. Removing a guest who "hasn't joined yet" removes them even if they've just joined and answered, and a reply goes to whichever request is waiting, even one that was just withdrawn and reworded. The alternative is to stop and ask again.
- **Does a guest whose account is disabled still count?** Yes. Their yes stands, and they can be asked though they can't reply. The alternative is to treat them as having left.
- **Should one account's mail be capped?** It's only paced for each gathering, so someone with many gatherings and guests can still use up a relay's quota.

## Rules that always hold
1. A date works only when every essential guest says yes and the turnout is reached.
2. An offer to rearrange never counts as yes. Nor does a missing answer.
3. A date is one ask away when it doesn't work, and would if one guest who could rearrange said yes.
4. Only guests change their own answers, and only the guest who was asked replies to a request.
5. Nobody takes over a place on the guest list that's someone else's, and nobody joins or leaves for someone else.
6. A date is fixed only if it works at that moment and hasn't passed, whatever the organizer's screen showed.
7. Only the organizer changes the details, the dates, the turnout or who is essential, removes a guest, fixes or reopens the date, or deletes the gathering.
8. Only the organizer asks someone to rearrange, and only someone whose yes would rescue that date.
9. No account has two places on a guest list, and the organizer never takes one that's kept for a guest.
10. Only a guest who has joined and not left has answers or requests, and only for listed dates. The fixed date is always listed.
11. Nobody renames another guest, changes a personal link or moves a date, even by changing its time zone, and no id is used twice.
12. An answer, a request or a reply that's accepted is saved as it was sent. It stays until it's replaced, or its guest or its date goes. Only a waiting request can be withdrawn, by the organizer.

| Who | Sees | Does |
|-|-|-|
| A visitor | The sign-in screen | Creates an account, or signs in |
| Anyone signed in | Only the gatherings that they organize or have joined | Starts a gathering |
| Someone signed in who has an invitation link | The title, the place, the note, the organizer's name, and whom the link is for | Joins |
| A guest | The details, the dates, who said yes to each, the fixed date, and their own answers and requests | Answers, replies to a request, and leaves |
| The organizer | All of their gathering | Everything in rules 7 and 8, and hands out the links |
| Staff and admins | Accounts, and no more of a gathering than anyone else | Invite and disable accounts |

## Other rules
- A guest whom the organizer names gets a personal link, which works for one account. They can be essential before they've joined, and no date works until they have.
- The group link lets anyone join, as a guest who isn't essential. That includes someone who was removed, until the organizer replaces the link.
- If a named guest joins by the group link, the place that was kept for them stays until the organizer removes it. A personal link isn't used up by the organizer, or by someone who is already on the list.
- A guest who leaves loses their answers but stays on the organizer's list, so that an essential guest's leaving never makes a date work. They aren't counted as yet to answer. Any link that works for them brings them back to their old place, including their own personal link after the group link is replaced.
- Removing a guest or a date removes its answers and requests too.
- Dates and times are in the time zone where the gathering was created. A date has passed once its start time has, or its whole day if it has no time. It then can't be added, answered, asked about or fixed.
- Agreeing to a request changes that guest's answer to yes, and declining changes it to no. Answering yes or no for that date is a reply too.
- A guest has one request at a time for each date. Once they've replied, the organizer can ask again, which replaces that reply.
- While a date is fixed, guests can change their answer for that date alone, the dates can't be changed, and requests are put aside. Reopening brings them back.
- A gathering has up to 30 dates and 100 guests, and a person organizes up to 200 gatherings.
- A guest is mailed when dates are added, when they're asked to rearrange, and when the date is fixed or reopened. The organizer is mailed a reply, and when a guest stops the fixed date from working. A mail has only the gathering's name, the kind of news and a link. Deleting a gathering mails nobody.
- A person is mailed each kind of news about a gathering at once, and then at most every ten minutes. Repeats in between come as one mail. A request, a fixing, a reopening or a warning that no longer holds when its mail is due isn't mailed.
- A plan or a choice of more dates that hasn't been sent stays on that device, for that account, until it's sent or discarded.
