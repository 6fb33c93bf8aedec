# Reviews

## 2027-01-09, of 5504c90
I read the server and the page, played scenes, and drove the built server over HTTP and in Chromium. I tried
strangers, hidden words in the server-drawn page, markup and odd characters, dates at and beyond their limits,
a page left open past midnight, reloads while typing, changes of lane at awkward moments, organizers demoting
each other at once, a kill and restart, a thread of 1,100 full-length posts, phone widths and printing.
I found no wrong count, lateness or confirmation, no leak and no panic.

### Bugs, worst first
1. **"Remove the photo" can erase a different photo, for good.**
   - Input: Ana's post has two photos. Olga, an organizer, opens the first to remove it. Ana removes that one
     herself, and a fifth of a second later Olga presses "Remove the photo".
   - Right: the second photo stays, since nobody chose to remove it.
   - Seen: Olga's viewer switched to the second photo by itself, and her press erased it, with no question
     or notice. The post had no photos left, and no mark.
   - Also: Bia is viewing a post's only photo when Ana removes it, and the viewer closes. Bia starts a reply,
     and Ana adds another photo. The viewer should stay closed, but it opened over Bia's typing.
2. **Switching language breaks an invitation's link.**
   - Input: open the mailed link, `/reset#CODE`, press "PT", type a password and press "Definir senha".
     A forgotten password's link opens the same screen.
   - Right: the password is set, since the link is new and unused.
   - Seen: the address became `/reset?lang=pt-BR`, and the page said "Este link já foi usado ou venceu"
     (this link has been used or has expired). That's false: the same code worked afterward.
3. **A date can be moved with a reason that shows nothing.**
   - Input: Lia moves a date, and her whole reason is U+FFFC, the character that stands in for a picture in
     pasted text. She uses it for a promise's words too, and Olga adds the lanes "Beco do Sol" + U+FFFC, and
     U+FFFC alone.
   - Right: each is refused. SPEC.md says that a move takes a reason. NOTES.md says that invisible characters
     alone are refused, and that they don't make a lane's name different.
   - Seen: all were saved, as were such a title and post. In Chromium, the lane's public page has a move whose
     reason is “” and a promise with no words. The board has two rows "Beco do Sol" and one with no name.
4. **A drawing on a transparent background is saved as a black square.**
   - Input: Ana presses "Add a photo" and picks a PNG of black lines on a transparent background, as a sketch
     or an exported plan can be.
   - Right: members see the drawing, or she's told that it can't be used.
   - Seen: it was accepted, and every pixel of the saved picture is black.
5. **A direction control in a name turns the promise's story backward.**
   - Input: a liaison is named "Leo" + U+202E, and makes a promise for March 12.
   - Right: the thread says "Leo promised it by Friday, March 12, 2027." A name shouldn't change the app's
     own words and dates.
   - Seen: "Leo.7202 ,21 hcraM ,yadirF yb ti desimorp". The page has no way to correct an active account's name.

### For the owner to decide
I saw each of these. Most are deliberate, or are named in README.md or NOTES.md, but each could hurt someone.
- **A promised thread that changes lane is missing from its new lane's board.** With its promise 6 days overdue,
  the forum lists it as "Travessa da Paz, Overdue". That lane's page has nothing overdue or waiting, and its
  residents have nothing on "For you". This is NOTES.md's first open question.
- **An organizer can take a closed thread off the board alone.** Ana closes her thread, and Olga puts it in
  Travessa da Paz, where it's waiting. Olga puts it back and it's closed, and that lane can't reopen it.
  This is the second open question.
- **An organizer can choose who confirms.** Two accounts that Olga invited, both named "Bia", got an overdue
  promise kept. So did two residents of another lane, once she had put the thread there before the promise.
  Its author then couldn't dispute it.
- **A far first date ends a wait, and isn't overdue for two years.** Lia promises for 730 days ahead, and at
  once moves that to Friday. Sixteen days after that Friday, it's neither overdue nor waiting.
- **An author can end a wait that a neighbor has reopened.** After Bia's "Still a problem", Ana can't close
  her thread alone, but she can remove its first post. It then counts as removed, and Bia can't reopen it.
- **A promise can go to a lane that the liaison didn't mean.** If the lane changes while "Promise it" is being
  asked, the promise is made to the new lane, for good. The question names no lane.
- **One resident can keep a promise from ever being kept,** by disputing each report that two others confirm.
- **A photo can be made to look older.** One that Lia added after 20 days is on her post of March 1, with no
  date of its own.
- **"Save the lane" erases a resident's request to move,** even if the lane wasn't changed. The dialog doesn't
  show the request, and the resident isn't told that it was declined.
