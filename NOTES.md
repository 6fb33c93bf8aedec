# Notes

## Open questions
SPEC.md is silent on these. Each has the answer that the app gives today.

1. **Can one dispute outweigh two confirmations?** Yes. The one house that's still unconnected
   shouldn't be outvoted, and a false "kept" is the worse mistake. A dispute ends that report, and the
   liaison has to report again. So one stubborn resident can hold a promise open, under their own name.
2. **Does the liaison's report stop the clock?** Only once residents confirm it. Until then the promise
   still goes overdue. After that, its lateness runs to the day of that report, so the project isn't
   blamed for the time that residents took to answer. They're asked whether it was done by that day.
   **But this rewards a false early report.** If the liaison reports on the first day, the crew comes three
   weeks late, and two residents then press "Yes, it's done", "21 days overdue" becomes "Kept on time".
   Only a dispute prevents that. **Should lateness run to the first confirmation instead, or should
   residents give the day on which it was done?** Today it runs to the report.
3. **Who says that someone lives in a lane?** An organizer, who should be from the residents'
   association and not from the project. The app can't tell that two accounts are one person, so
   "two different residents" is only as true as the organizers are careful and honest. One organizer
   can invite two addresses of their own, put both in a lane, and confirm a reported promise from them.
   The lane has a week to dispute it, but that's weak protection. A kept promise leaves "For you" at once,
   the same organizer could disable whoever would dispute it, and the accounts can have real residents'
   names. **Should it take two organizers to place a resident, or should only those who lived there before
   a report answer it? Should names in a lane have to differ, and "For you" show a kept promise for that
   week?** Today none of these is so.
4. **Can a promise be canceled, or a slip in it corrected?** No, since either would be a way to hide a
   broken one. The form shows the promise and asks before it's made. So if a liaison puts a resident's name
   or an insult in a promise, a reason or a note, it's public for good. **Should an organizer be able to
   hide those words, and leave the dates?** Today nobody can.
5. **Does a confirmation still count if its author later moves away, is disabled or is hired?** Yes.
   They were a resident of the lane when they gave it.
6. **Is 300 posts, moves and reports a day right for one account?** It's meant to be more than a liaison
   could type. It only slows a flood: a script can still add about 5 MB a day to a thread, which is loaded
   whole, until an organizer disables that account and removes its posts one by one.
7. **Should a photo show when it was added, and leave a mark when it's removed?** Today it does neither. A
   liaison can add one to an old reply, and an organizer can take a resident's away unnoticed.

## Rules that must always hold

### Who may see and do what
| | Sees | Does |
|-|-|-|
| A visitor | The public board: each lane's promises, their dates, and what liaisons wrote on them | Joins |
| A newcomer, who has joined | The same, and their own request | Asks to be let in to a lane |
| A resident | Also every lane's threads, with names | Starts threads in their own lane, replies anywhere, and confirms or disputes work in their own lane |
| A liaison | The same as a resident | Replies, makes promises, moves their dates and reports them done |
| An organizer | Also email addresses, and where newcomers say that they live | Adds lanes, lets residents in, gives roles, replies, and removes posts |

Liaisons and organizers are both *staff*.

### Promises
- A promise counts as kept only after two different residents of its lane confirm it.
- Staff can never confirm or dispute a promise. Nor can any account that has ever been staff.
- Lateness is always measured from the first date promised, however often the date has been moved.
- Moving a date takes a reason, and leaves the old date showing.
- No promise, move, report, confirmation or dispute is ever changed or taken off the record.
- Only a liaison makes a promise, moves its date or reports it done.
- Each step goes at the end of its promise's record, and every promise and step has its real author and time.
- Only the confirmations of two resident accounts take a promise off the overdue list. No move, report or
  removal does, or makes it less late. **This stops at accounts:** organizers decide which ones are the
  lane's, so it doesn't hold against an organizer who invents residents or moves friends in (question 3).
- The public board counts each promise once, in its own lane, and shows it as it's saved.

### People
- Nobody writes or answers as another account. Two accounts can have the same name (question 3).
- Removing a post changes only its words, and its mark says truly whether its author or an organizer did it.
- Only an organizer says who lives in which lane, and nobody lives in two.
- The public board never says which resident did something, or shows anything that one wrote.
- Where a newcomer lives is shown only to them and to organizers.

## Other rules
- A day is a day in Brasília time (UTC−3). "By Friday" is on time until Friday's midnight.
- A date that's promised, or moved to, is from today to 730 days ahead, which catches a mistyped year.
- Whatever has to be filled in has to show something. Invisible characters alone are refused.
- A date can't be moved, or the work reported again, while the lane is checking a report or once the
  promise is kept.
- A promise counts as moved for good, so it can be both moved and kept, or both moved and overdue.
- A dispute takes a reason. Confirmations of a disputed report don't carry over to the next one.
- A kept promise can be disputed through the seventh day after its second confirmation, even by someone
  who confirmed it. Then it's final, and a problem that comes back takes a new thread.
- Any liaison may move or report on another's promise, since it's the project that made it.
- A resident who has never been staff can remove their own post, and an organizer anyone's. That erases
  its words and photos, and a thread's title goes with its first post. A mark stays, and so does any
  promise or dispute that came with it.
- A post can have four photos, added by its author and seen only by members. The page redraws each one
  smaller before sending it, which drops where it was taken. The server keeps whatever picture it's sent.
- A resident who becomes staff leaves their lane. One who asks for another lane stays in the old one until
  an organizer decides, and either decision erases the address that they gave.
- Words and addresses that are erased can stay in the server's files for a day, and stay in older backups.
- An account can add 300 posts, moves and reports a day, in all, so that it can't quickly fill the server.
  A confirmation or a dispute doesn't count, and is never refused for that.
- A lane can be renamed but never removed, and no two have the same name. Case, extra spaces and invisible
  characters don't make a name different, but accents do.
