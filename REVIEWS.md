# Reviews

The first review's bugs 1 and 2 have since been fixed, and so have the second's 1, 2 and 3. The owner has settled
the two open questions that the first one mentions, and kept both rules as they were.

## 2027-01-09, of 5504c90
I read the server and the page, played scenes, and drove the built server over HTTP and in Chromium. I tried
strangers, hidden words in the server-drawn page, markup and odd characters, dates at and beyond their limits,
a page left open past midnight, reloads while typing, changes of lane at awkward moments, organizers demoting
each other at once, a kill and restart, a thread of 1,100 full-length posts, phone widths and printing.
I found no wrong count, lateness or confirmation, no leak and no panic.

### Bugs, worst first
1. **"Remove the photo" can erase a different photo, for good.**
   - Input: Ana's post has two photos. Olga, an organizer, opens the first to remove it. Ana removes that one
     herself, and a fifth of a second later Olga presses "Remove the photo".
   - Right: the second photo stays, since nobody chose to remove it.
   - Seen: Olga's viewer switched to the second photo by itself, and her press erased it, with no question
     or notice. The post had no photos left, and no mark.
   - Also: Bia is viewing a post's only photo when Ana removes it, and the viewer closes. Bia starts a reply,
     and Ana adds another photo. The viewer should stay closed, but it opened over Bia's typing.
2. **Switching language breaks an invitation's link.**
   - Input: open the mailed link, `/reset#CODE`, press "PT", type a password and press "Definir senha".
     A forgotten password's link opens the same screen.
   - Right: the password is set, since the link is new and unused.
   - Seen: the address became `/reset?lang=pt-BR`, and the page said "Este link já foi usado ou venceu"
     (this link has been used or has expired). That's false: the same code worked afterward.
3. **A date can be moved with a reason that shows nothing.**
   - Input: Lia moves a date, and her whole reason is U+FFFC, the character that stands in for a picture in
     pasted text. She uses it for a promise's words too, and Olga adds the lanes "Beco do Sol" + U+FFFC, and
     U+FFFC alone.
   - Right: each is refused. SPEC.md says that a move takes a reason. NOTES.md says that invisible characters
     alone are refused, and that they don't make a lane's name different.
   - Seen: all were saved, as were such a title and post. In Chromium, the lane's public page has a move whose
     reason is “” and a promise with no words. The board has two rows "Beco do Sol" and one with no name.
4. **A drawing on a transparent background is saved as a black square.**
   - Input: Ana presses "Add a photo" and picks a PNG of black lines on a transparent background, as a sketch
     or an exported plan can be.
   - Right: members see the drawing, or she's told that it can't be used.
   - Seen: it was accepted, and every pixel of the saved picture is black.
5. **A direction control in a name turns the promise's story backward.**
   - Input: a liaison is named "Leo" + U+202E, and makes a promise for March 12.
   - Right: the thread says "Leo promised it by Friday, March 12, 2027." A name shouldn't change the app's
     own words and dates.
   - Seen: "Leo.7202 ,21 hcraM ,yadirF yb ti desimorp". The page has no way to correct an active account's name.

### For the owner to decide
I saw each of these. Most are deliberate, or are named in README.md or NOTES.md, but each could hurt someone.
- **A promised thread that changes lane is missing from its new lane's board.** With its promise 6 days overdue,
  the forum lists it as "Travessa da Paz, Overdue". That lane's page has nothing overdue or waiting, and its
  residents have nothing on "For you". This is NOTES.md's first open question.
- **An organizer can take a closed thread off the board alone.** Ana closes her thread, and Olga puts it in
  Travessa da Paz, where it's waiting. Olga puts it back and it's closed, and that lane can't reopen it.
  This is the second open question.
- **An organizer can choose who confirms.** Two accounts that Olga invited, both named "Bia", got an overdue
  promise kept. So did two residents of another lane, once she had put the thread there before the promise.
  Its author then couldn't dispute it.
- **A far first date ends a wait, and isn't overdue for two years.** Lia promises for 730 days ahead, and at
  once moves that to Friday. Sixteen days after that Friday, it's neither overdue nor waiting.
- **An author can end a wait that a neighbor has reopened.** After Bia's "Still a problem", Ana can't close
  her thread alone, but she can remove its first post. It then counts as removed, and Bia can't reopen it.
- **A promise can go to a lane that the liaison didn't mean.** If the lane changes while "Promise it" is being
  asked, the promise is made to the new lane, for good. The question names no lane.
- **One resident can keep a promise from ever being kept,** by disputing each report that two others confirm.
- **A photo can be made to look older.** One that Lia added after 20 days is on her post of March 1, with no
  date of its own.
- **"Save the lane" erases a resident's request to move,** even if the lane wasn't changed. The dialog doesn't
  show the request, and the resident isn't told that it was declined.

## 2027-01-09, a second review, of a0efad4
The code is the same as above, so those five bugs stand. This review looked elsewhere, in scenes and with the
built server in Chromium: joining, invitations and resets, a shared phone, dialogs, taps as the screen changes,
lost and late replies, a slow connection, far time zones, refusals in Portuguese, searching and paging, printed
PDFs, huge, rotated and broken photos, erasure from the disk, upgrades from two older releases and going back,
and a neighborhood of 152 lanes, 1,200 residents, 5,000 threads and 3,000 promises.
I found no wrong count, lateness or confirmation, no leak and no panic. I didn't try backups or a real mail relay.

### Bugs, worst first
1. **A tap beside a dialog erases what was typed in it.**
   - Input: on a phone, Ana presses "No, it isn't" and types what's still wrong. She then taps the page above
     the dialog, as people do to put the keyboard away.
   - Right: her words stay, or she's asked first. She didn't press "Cancel".
   - Seen: the dialog closed with no notice, and its field was empty when she opened it again. That's so in the
     thread and on "For you", and with a liaison's reason in "Move the date".
2. **Inviting someone again with "No lane yet" lets them in to the lane that was chosen before.**
   - Input: Olga invites Zé to Beco do Sol by mistake. Before he accepts, she invites the same address again,
     with "Their lane" at "No lane yet". He accepts that invitation.
   - Right: he's a newcomer, as the form said. It does replace his role.
   - Seen: she was told "The invitation is on its way", and People still had him as "Resident of Beco do Sol".
     He then confirmed one of its promises.
3. **A printed sheet leaves out promises without saying so.**
   - Input: a lane has two promises, one overdue and one kept. Choose the "Moved" tab on its page, and print.
   - Right: the sheet has every promise, or says that it lists only the moved ones.
   - Seen: the tabs aren't printed, and nothing names the one that was chosen. Under "The project's promises",
     and figures that count two, the sheet for the wall says "There are no promises to show."
4. **Two refusals are in English on the Portuguese page.**
   - Input: with the page in Portuguese, a resident opens /people or /organize/lanes, as from a shared link.
     Or an organizer presses "Retirar o convite" just after the invitation has been accepted.
   - Right: they're in Portuguese, as a liaison's refusal at /people is.
   - Seen: "You don't have permission to do that." is the screen's heading. The other is "That account may be
     in use, so it can't be withdrawn."

### For the owner to decide
I saw each of these. They add to the first review's list.
- **A disabled organizer can come back, and disable the others.** Otto invites a second address of his own as an
  organizer. Olga demotes and disables him, and he then uses that link and disables her. People lists the
  invitation, but not who sent it, and disabling him doesn't mention it.
- **Any promise ends a thread's wait for good.** Lia promises "Send someone to look", and two residents truthfully
  confirm it. The trench is still open, but nothing is waiting or overdue, and nobody is offered "Still a problem".
- **A mistaken dispute can make work late that was on time.** It's reported on March 4, for March 5. Bia disputes
  the wrong promise, and can't take that back. After a new report on March 11, residents who give March 4 are
  refused, and it's kept 6 days late.
- **In a lane with one resident, no promise can be kept.** Davi's was reported early and he confirmed it, and it
  was later 21 days overdue. Organizers are warned on Lanes, but the liaison and the public aren't.
- **A slip in an invitation's role takes away someone's say.** Zé is invited as a liaison, and then as a resident
  before he has ever signed in. He can never confirm a promise, though People lists him as any other resident.
- **Finding out false confirmations doesn't undo them.** Once its week is over, a promise stays kept when both
  accounts that confirmed it are disabled, and nobody can dispute it.
- **Renaming lanes moves their record, and leaves no trace.** Olga swapped two lanes' names, and the board had
  Beco do Sol's promises under Travessa da Paz.
- **"Waiting to be let in" shows too little to decide by.** It asks organizers to check for a second account, but
  has no email address. A resident who is moving looks like a newcomer, and a disabled account stays in the list.
- **On a phone, a long board is hard to read.** The headings scroll away, which leaves four bare numbers for each
  lane. With 110 lanes, though not with 60, the browser's Find misses those that are far down.
