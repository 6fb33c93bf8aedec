# You Said by Friday

A neighborhood forum for a sewer project. Residents report open trenches, blocked steps and missing connections in their lane. An organizer can put a report in another lane, if that's where the problem is. The project's liaison replies, and can attach a promise with a date. Only the lane's residents can say that it was kept, and a public board shows each lane's kept, moved and overdue promises, and the problems that are still waiting for a date. It's made for phones, in Brazilian Portuguese and English.

NOTES.md has who may do what, and the rules.

## Starting it
    ADMIN_EMAIL=you@example.com ADMIN_PASSWORD=… stet run    # then open http://127.0.0.1:8081

Those two settings add the first organizer, who should be from the residents' association. Sign in, add the lanes, and invite a liaison from People. Residents join by themselves, say where they live, and wait for an organizer to let them in. Codes and invitations go by mail, which `stet run` prints. Any organizer can demote or disable any other.

    stet test --scripts    # needs Node 22.15 or later, and Chromium
    stet prove

## What's proved
These hold of the server. Each is about accounts, and not people, and the next section has the other limits. A promise's *steps* are its moves, reports, confirmations and disputes. A *say* is a resident's "No date needed".

**Changing a promise** (src/rules.stet)
- No promise or step is ever changed or erased, so the first date stays. Each has its real author and time.
- Only a liaison makes a promise, moves its date or reports it done. The date is from today to 730 days ahead.
- A promise is made to the lane that its thread is in at the time, and stays with that lane.
- Only a resident of the promise's lane confirms or disputes it, and never an account that is or has been staff, even the first organizer's.
- A promise can't be moved or reported while the lane is checking it, or once it's kept.
- Nobody confirms or disputes before a report, confirms a disputed report, or gives a report the same answer twice.
- A kept promise takes no step after the seventh day from its second confirmation.
- A confirmation gives a day, from that of the latest report through today.
- Only an organizer hides words, in their own name, or shows them again. Neither changes a promise or a step.

**Where a promise stands** (src/progress.stet)
- It's kept just when two different accounts have confirmed its latest report, and nobody has disputed that report.
- Its lateness runs from its first date to today. Once it's kept, it runs to the later of the days given by the two who got it kept, and a further confirmation changes nothing. Days are Brasília's.
- An old confirmation that has no day counts as giving the day of its report.
- A move or a report never gets it kept, or makes it less late if it's overdue.
- Its list of dates is the first, and then each that it was moved to, in order.

**Changing a thread** (src/rules.stet)
- A thread keeps its starting time and its author for good, even if it's removed.
- A post has its real author, role and time, and can't be edited. If its words are removed, a mark says truly whether its author or an organizer did that.
- Only a liaison can get a thread marked as replied to, and the mark stays.
- Only a resident of a thread's lane gives a say or reopens it, and never an account that is or has been staff.
- Only a waiting thread takes a say, and only a closed one is reopened. An account gets one say in each lane that the thread is in, until it's reopened.
- A say or a reopening is saved for good, with its real author, time and lane. It changes no promise or step.
- Only an organizer changes a thread's lane. The thread goes to the lane that they asked for, which has to be another that exists. The change is saved for good, with its real author, its time and both lanes.
- Changing the lane alters nothing else that's saved of the thread, and no post, photo, say, reopening, promise, step or home. But it can close the thread or make it wait again, since a say counts only in the lane where it was given.

**Whether a thread is waiting** (src/waiting.stet)
- It's the first of these that fits: promised if it has a promise in any lane, removed if it has lost its title, closed, or waiting.
- It's closed just when two different accounts have given a say in its present lane since it was last reopened. If it has never been reopened, its author's say in that lane is enough.
- So no one account's say closes someone else's thread, and a reopening always reopens it.
- An old say that has no lane counts in the lane where its thread started.
- Its wait runs from the day that it started, whatever has been said in it and wherever it has been.

**People, lanes and writing** (src/rules.stet and src/people.stet)
- Only an organizer says who lives in which lane, or names a lane. No lane is removed.
- An invitation puts the invited account in the lane that it names, or in none, whatever an earlier one said. That the form sends the lane that was chosen, and that an account in use can't be invited, is only tested.
- Only the person themselves or an organizer changes their name, or their request to join a lane.
- No lane is given another's name. A promise's words, a move's reason, a post, a title, an address and a name each have a visible character. What's proved is that these checks are always made. Which names count as the same, and which characters as visible, is only tested, and REVIEWS.md has an invisible one that gets through.
- Adding a thread, a post, a promise, a move, a report, a say, a reopening or a change of lane takes one of its author's 300 for the day. A dispute's reason doesn't.

**The public board** (src/records.stet, src/problems.stet, src/board.stet and src/privacy.stet)
- A promise is sent with its own saved words, lane, dates and steps, and the stage and lateness that follow from them. That holds in a thread too.
- Hidden words are left out of the board, whoever asks, and hiding changes nothing else there.
- The board has one row for each lane, and a lane's page lists each of its promises once, and no others.
- Each lane's counts of promises are right, and the totals count every promise once.
- "Longest overdue" has only overdue promises, and has three if there are that many. That they're the three longest is only tested.
- A lane's page lists each of its waiting threads once, longest wait first, with its topic, starting day, wait and whether it's marked as replied to. Its counts of closed and removed threads are right.
- The number waiting and the longest wait are right, for each lane and in total.
- A wait that's shown on a promise runs from its thread's starting day to the day that it was made. That just the first promise shows one is only tested.
- Nothing that the board sends, even a refusal, depends on people's names, homes, requests or photos, or on what their posts say.
- Of threads, the board tells only the lists, counts and waits above, and which thread each promise is in. It doesn't tell a title, or who started, closed or reopened a thread, or who changed its lane.

## Where the proofs stop
- **They're about accounts, and not people.** Nothing can show that two accounts are two people, or that a resident's isn't a staff member's second one. An organizer who invites two addresses of their own and puts them in a lane can get a reported promise kept, which takes it off the overdue list. The lane is shown their names for a week, but those can be real residents' names, and the same organizer could disable whoever would dispute it. src/promises.tests plays it out. Whoever runs the server, or its mail, is trusted too.
- **Closing is about accounts too.** The same organizer could close a thread from two such accounts, and any organizer can remove one. The public sees both counted, but not which threads they were. Any resident of the lane can reopen a closed one.
- **A removal ends a wait too.** A thread's author can remove its first post even after a neighbor has reopened it, and nobody can undo that.
- **An organizer chooses a thread's lane, and so who has a say in it.** They could put it among friends, who could close it or confirm its later promises for that lane. Members see the change, with the organizer's name. Outsiders aren't told, but one who compares the board over time can see a thread leave one lane and join another, and a thread's id is on its promises in both. A thread that already has a promise isn't waiting in its new lane, and that promise isn't counted there.
- **A waiting thread's topic and day are public,** and in a small lane that may be enough to guess whose it is. Its id is sent too, as a promised thread's is, and an id shows the time at which it was made.
- **"Kept on time" goes by the days that two residents give.** Nothing shows that the work was really done by then. Residents who confirmed before the day was asked for are taken to have agreed with the report.
- **Hiding covers one promise's words, reason or note, from then on.** The same name in another has to be hidden too, and nothing takes back what was already read, copied or printed. Members, including liaisons, still read it.
- **That what's saved is what the person entered is only tested.** The rules say who may save a date, a day or an answer, and when. They'd still hold if a promise were saved with another date in range, or a confirmation as a dispute.
- The rules are about changes, so they say nothing of rows that an earlier release saved. Invisible text from then still loads.
- They take Stet's store, sign-in and clock on trust, and say nothing of a call that panics. They end at what a query returns, before the page draws it.
- The rules would hold of a server that refused everything. It's proved that the check of who may act lets a liaison move or report a promise that's with the project, and a resident answer a report that's waiting for their lane, or close or reopen one of its threads. That the whole request then succeeds is only tested, and so is that a kept promise can be disputed for all of its week.

## What's checked, or only tested
These are checked on every save, and a change that breaks one saves nothing:
- A step goes at the end of its promise's history, and a say or a reopening at the end of its thread's, one at a time. Whatever is proved of "the latest report" or "since it was last reopened" rests on that order. So does the proof that staff can't shorten a delay, and that the right words stay hidden.
- A thread starts in its author's lane, at the real time, and keeps its topic. Its title can only be erased, by its author or an organizer.
- A photo is added in its sender's name, is never swapped, and is removed only by them or an organizer.

The compiler checks that only the photo viewer uses the kind of dialog that closes at a tap beside it. That the others keep what was entered is only tested.

These are only tested:
- That a thread loses its title just when its first post is removed, and that each reply by a liaison marks it as replied to.
- The order of the other lists. Which promises a thread lists, its status in the forum, the "For you" lists, including the week to dispute, and everything on the page, such as the copied summary, what a printed sheet says that it leaves out, and the wrapping of long words.
- That an organizer's request hides the words that they chose, at any stage, and that members still read them.
- That an organizer can change the lane at any stage, that the thread shows each change, and that promises and says from another lane are marked.
- That only an organizer invites, disables or gives a role to anyone, and that a dispute comes with a reason.
- The rest of privacy, such as that only members read threads and see photos, and that the board doesn't tell which resident gave an answer. Tests compare all that outsiders are sent with and without a resident's name, words, home or email address, with different hidden words and organizers who hid them, and with different changes of lane. A name that a liaison types into a promise is public until it's hidden.
- Whole stories, with moves, answers, hidden words, closing and reopening, changes of lane or role, and crashes, which src/model.tests generates and compares with a plain model.
- That the photo viewer shows and removes only the photo that was chosen, while others come and go. src/photos.tests compares it with a plain model.
- That switching language keeps a mailed link's code, and that its screen offers no switch until the script has come (test/mailed_link.mjs).
- People acting at once, screens that are out of date, lost replies and restarts.

No native speaker has read the Portuguese.

## Finding your way
- src/state.stet has the data, src/rules.stet its rules, and src/access.stet who may do what. src/progress.stet works out where a promise stands, and src/waiting.stet whether a thread is waiting for one. Most other files in src/ export what a screen calls.
- site/src/ is the page. Each file keeps its English in a table, and site/catalogs/pt-BR.json has the Portuguese. `stet build` lists anything that's untranslated.
- Of Stet's page parts, it uses the look, data_table, zoomable, uploads, dialog, toasts, tabs and icons. It leaves out combobox, since a phone's own select suits a list of lanes, and menus, since nothing has more than three buttons. Waiting threads are a list like the forum's, and not a data_table, since they have one fixed order.

## Putting it online
Stet's pages are experimental.

For a hosting service, run `stet release --verify --target x86_64-linux-gnu` and then `stet deploy docker`, which adds a Dockerfile and out/backup. Ship everything in out/, and give it these settings. `stet doc DEPLOY BACKUPS` has the rest.
- HOST=0.0.0.0 serves other machines, and PORT is 8080 by default. HOSTS lists the names that people call it by, separated by commas, such as notes.example.com or a router's nas.lan or nas.fritz.box. The server refuses any other, apart from an address or a local name such as localhost.
- STET_BEHIND_PROXY=https says that a proxy in front of it handles TLS. With no proxy, as on a local network, set it to `none`. Passwords and cookies then travel unencrypted.
- DATA is the folder that it saves in, which has to be on a disk that lasts. After the first start, set DATA_THERE=1, so that it won't start empty if that disk is missing. Back it up with `out/backup --from FOLDER --to NEW_FOLDER`, and never with cp. Do that before an upgrade too, since a release from before threads could change lane can't open newer data.
- ADMIN_EMAIL and ADMIN_PASSWORD add an organizer. Use an address that's yours, since its mail can reset the password. If no organizer can sign in, a new address adds another.
- SMTP is the mail relay's HOST:PORT, and SMTP_LOGIN is user:password@HOST if it needs a login. MAIL_FROM is the sender's address, and SITE_URL is where a mail's links lead.
