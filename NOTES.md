# Notes

## Rules that must always hold

### Who may see and do what
Each thing here is only for the rows that have it. Liaisons and organizers are both *staff*.

| | Sees | Does |
|-|-|-|
| A visitor | The public board: each lane's promises, their dates and steps, and what liaisons wrote on them. Each waiting thread's topic, starting day and wait, and whether a liaison has replied. How many are closed or removed | Joins |
| A newcomer, who has joined | The same, and their own request | Asks to be let in to a lane |
| A resident | Also every lane's threads, with names, photos and hidden words | Asks to move to another lane. Starts threads in their own, and replies anywhere. Confirms or disputes their own lane's promises, and closes or reopens its threads |
| A liaison | The same as a resident | Replies, makes promises, moves their dates and reports them done |
| An organizer | Also email addresses, and where newcomers say that they live | Adds lanes, says who lives in which, gives roles, replies, removes other people's posts, changes a thread's lane, and hides or shows a liaison's words |

- No visitor or newcomer is sent anything that a resident wrote, a photo, or words that are hidden. Nor are they told
  which resident did something, that a thread has one say of two, or that its lane was changed, or by whom.
- No account that is or has ever been staff confirms or disputes a promise, or closes or reopens a thread.
- Nobody lives in two lanes, and nobody writes or acts as another account.

### What's on record
- No promise, step, vote or change of lane is ever changed or taken off the record. Each goes at the end, with its real
  author and time. So a promise can't be canceled, or a slip in it corrected.
- Closing or reopening a thread, changing its lane, and hiding or showing words change no promise or step, and so no
  date, stage, lateness or count of promises. None of them erases anything that anyone wrote.
- Removing a post leaves a mark, which says truly whether its author or an organizer did it. Removing a photo erases
  only the one that the person chose.

### Promises
- A promise counts as kept only after two different residents of its lane confirm it. Nothing else takes it off the
  overdue list or makes it less late. **This stops at accounts,** since organizers decide which ones are the lane's.
- Lateness is always measured from the first date promised, however often the date has been moved. A kept promise is
  never less late than either of the two residents who got it kept said it was.
- Moving a date takes a reason, and leaves the old date showing.
- A promise stays with the lane that it was made to. The public board counts it once, there, and shows it as it's saved,
  apart from hidden words.
- A printed sheet lists every promise of its lane, or says which kind it lists and how many of the whole.

### Waiting for a date
- Each thread is the first of these that fits: *promised* if it has a promise, *removed* if its first post was removed,
  *closed* if its lane says that it needs no date, and otherwise *waiting*. So it stops waiting only by a promise, by
  its own lane's residents, or by a removal that the public sees counted. **This stops at accounts too.**
- Its wait runs from the day it started to today, or to the day of its first promise. Nothing restarts it, and time
  spent closed counts.
- Only a waiting thread takes a say of "No date needed", and only a closed one is reopened with "Still a problem".
- Its author closes it alone if they're a resident of the thread's lane and have never been staff, unless it has ever
  been reopened. Otherwise it takes two different residents, and saying it twice is refused. A reopening in any lane
  makes every earlier say lapse.
- A say counts only while the thread is in the lane where it was given. So a closed thread is waiting again in a new
  lane, and closed again if it's put back. A resident who moves to its new lane can say it there too.

### Invitations
- An invitation gives exactly the lane that the organizer chose in it, or none. From the moment it's sent, the latest
  one decides the lane, as it does the role. One to an account that's in use is refused.

## Other rules
These add to SPEC.md and README.md, which also says what *step*, *answer*, *vote* and *say* mean.

### Promises
- "By Friday" is on time until Friday's midnight in Brasília (UTC−3).
- Any liaison may move or report on another's promise, since it's the project that made it.
- A promise counts as moved for good, so it can be both moved and kept, or both moved and overdue.
- Residents are given the report's day and asked "Is it done now?" A confirmation gives the day by which the work was
  finished. One that was saved without a day counts as giving its report's.
- The page offers the report's day and "Later, on…", with neither chosen. On the report's own day it doesn't ask. After
  that day, a confirmation that gives none is refused, as from a page that's out of date.
- The story shows each day given. The public sees it too, without a name.
- A confirmation or a say still counts if its author later moves away, is disabled or is hired.
- Even someone who confirmed a kept promise can dispute it for the seven days. After that, a problem that comes back
  takes a new thread.
- Through the last of them, it's on "For you" for each resident who may dispute it, under its own heading, with the one
  that closes soonest first. It shows that day and the two who got it kept, and doesn't add to the number beside the link.
- A thread's first promise says how long it waited for a date, unless that was 0 days, even if its words are hidden or
  the thread is removed.

### Hidden words
- An organizer hides or shows a promise's words, a move's reason or a report's note from the thread, each separately
  and at any stage. That doesn't get in the way of someone who is moving, reporting or answering the promise.
- The page asks before showing words again. An empty note can't be hidden, and words that are hidden already keep the
  first organizer's name.
- The public board, its printed sheet and its summary say "Hidden by an organizer" in place of hidden words, whoever is
  looking. In the thread and on "For you", members read them, marked with the organizer's name.

### Threads
- A closed thread still takes replies and promises. Votes show in the thread with name and day, and don't move it up
  the forum. One that's sent from a page that has missed a reopening is refused.
- A say that was saved without a lane counts in the lane where its thread started.
- An organizer can change a thread's lane at any stage, and as often as they like. It's then the new lane's in the
  forum, on "For you" and on the board, and for later promises and votes. It keeps its link and its place in the forum.
- A change to the lane that it's in, or to one that doesn't exist, is refused. So is one that's sent from a page that
  still shows it in another lane.
- Members see each change in the thread, with its day, and with the names that the organizer and the two lanes have
  now. A promise or a say that belongs to another lane than the thread's is marked with that lane.
- "For you" lists every waiting thread for a liaison, and their own lane's for a resident, earliest started first.
  Only a liaison's add to the number beside the link.
- The forum and "For you" show a waiting thread's wait, and mark it if no liaison has ever replied. A reply that was
  later removed still counts as one.
- A resident who has never been staff can remove their own post, and an organizer anyone's. That erases its words and
  photos, and a thread's title goes with its first post. Any promise or dispute that came with it stays.
- A post can have four photos, added by its author. The page redraws each one smaller before sending it, which drops
  where it was taken. The server keeps whatever picture it's sent.
- A photo leaves no mark when it's removed.
- The viewer stays on the photo that was opened or swiped to, whatever happens to the others. If that one is removed,
  the viewer closes and stays closed.

### People and lanes
- Two accounts can have the same name, even in one lane. One organizer is enough to let someone in.
- A resident who becomes staff leaves their lane. One who asks for another lane stays in the old one until an organizer
  decides, and either decision erases the address that they gave.
- Words and addresses that are erased can stay in the server's files for a day, and stay in older backups.
- A confirmation or a dispute is never refused for the limit of 300 a day. That limit only slows a flood, to about 5 MB
  a day, until an organizer disables the account.
- Case, extra spaces and invisible characters don't make a lane's name different, but accents do.

### The public board
- It gives the number waiting and the longest wait, in total and for each lane. Its table opens with the most overdue
  first, and then the most waiting.
- A lane's page lists its waiting threads whichever tab of promises is chosen. Its "Waiting for a date" figure jumps
  to that list.
- A sheet follows the chosen tab, however it's printed. Unless that's "All", it says above the list "Only overdue
  promises are listed: 1 of 2." or the like. That's only on paper, where it also stands in place of "There are no
  promises to show".
- A copied summary has one line for the lane, one about waiting if any thread is, and one for each overdue promise.
  Line breaks in a name or a promise become spaces there, and direction controls are left out.

### Every screen
- Whatever has to be filled in has to show something. Invisible characters alone are refused.
- Wherever lanes go by name, numbers go by value, and accents only break ties.
- Switching language keeps the rest of the address, so a mailed link works however often that's done.
- A dialog that has something to fill in or choose stays as it is after a tap beside it. Its buttons and Escape close it.
- A word that's too long for its place wraps.
