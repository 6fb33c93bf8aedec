# You Said by Friday

A neighborhood forum for a sewer project. Residents report open trenches, blocked steps and missing connections in their lane. An organizer can put a report in another lane, if that's where the problem is. The project's liaison replies, and can attach a promise with a date. Only the lane's residents can say that it was kept, and a public board shows each lane's kept, moved and overdue promises, and the problems that are still waiting for a date. It's made for phones, in Brazilian Portuguese and English.

NOTES.md has who may do what, and the rules.

## Starting it
    ADMIN_EMAIL=you@example.com ADMIN_PASSWORD=… stet run    # then open http://127.0.0.1:8081

Those two settings add the first organizer, who should be from the residents' association. Sign in, add the lanes, and invite a liaison from People. Residents join by themselves, say where they live, and wait for an organizer to let them in. Codes and invitations go by mail, which `stet run` prints. Any organizer can demote or disable any other.

    stet test --scripts    # needs Node 22.15 or later, and Chromium
    stet prove

## What's proved
Of every change that the server can save (src/rules.stet):
- A promise, with its first date, is never changed or erased. Nor is a move, a report, a confirmation or a dispute. All of them have their real author and time.
- Only a liaison makes a promise, moves its date or reports it done. The date is from today to 730 days ahead.
- Only a resident of the promise's lane confirms or disputes it, and never an account that is or has been staff. An account goes on record for good when it's given a staff role or acts as staff, which includes the first organizer.
- A step is only added in its turn. There's no move or report while the lane is checking or once it's kept, no answer before a report, and no confirmation of a disputed one. Nobody gives a report the same answer twice, and nothing is added after a kept promise's seventh day.
- A confirmation gives a day, from that of the latest report through today.
- Only an organizer hides words, in their own name, or shows them again. A change that does either touches no promise or step.
- Only an organizer says who lives in which lane, or names a lane. No lane is removed or given another's name, and a promise is made to the lane that its thread is then in, which exists.
- A post has its real author, role and time. All that can happen to it is that its words give way to a mark, which says truly whether its author or an organizer removed them.
- Only its owner or an organizer changes a person's name, or a request to join a lane.
- A promise's words, a move's reason, a post, a title, an address and a person's or a lane's name each have a visible character.
- A thread is never erased, and keeps its starting time and its author. Only a liaison's change marks it as replied to, and none takes that back.
- Only an organizer changes a thread's lane, and only to another that exists. Each time, that's saved with its real author, time and both lanes, and is never changed or erased.
- Changing the lane changes nothing else about a thread, and no post, photo, say, reopening, promise, step or home. The thread goes to the lane that was asked for.
- Only a resident of a thread's lane says "No date needed" or reopens it, and never an account that is or has been staff. The first is only said in a waiting thread, once each in a lane until it's reopened, and only a closed one is reopened.
- A say or a reopening has its real author, time and lane, and is never changed or erased. A change that adds one touches no promise or step.
- A change that adds a thread, a post, a promise, a move, a report, a say, a reopening or a change of lane takes one of its author's 300 for the day. A post that's marked as a dispute's reason doesn't.

Of any promise's history (src/progress.stet):
- It's kept just when two different accounts have confirmed its latest report, and nobody has disputed that.
- Its lateness runs from its first date to today, or once it's kept, to the later of the days given by the two accounts that got it kept. So it's never less late than either said, and a further confirmation doesn't change it. Days are Brasília's.
- A confirmation that was saved without a day counts as giving that of the report that it answered.
- A move or a report at its end doesn't get it kept, or make it less late if it's overdue.
- Its list of dates is the first, and then each that it was moved to, in order.

Of any thread (src/waiting.stet):
- It's promised if it has a promise, or else removed if it has lost its title, or else closed, or else waiting.
- It's closed just when two different accounts have said "No date needed" in its present lane since it was last reopened, or its author has and it has never been reopened. So nobody closes another's thread alone, no say from another lane helps, and a reopening always reopens it.
- A say that was saved without a lane counts in the lane that its thread's first change left, or in the thread's own if there's been none.
- Its wait runs from the day that it started, whatever has been said in it.

Of what the public is sent (src/records.stet, src/problems.stet, src/board.stet and src/privacy.stet):
- A promise's history has all of its saved steps, in the order of their ids, and no other's. Its record gives that history's words, lane, dates, stage, lateness and events, both on the board and in a thread.
- A record leaves out just the words that are hidden, and nothing else in it depends on that. No reply of the board has hidden words, whoever asks.
- A lane's page lists each of that lane's promises once, and no others.
- The board has one row for each lane. Each figure counts just the saved promises of that lane that it should, and the totals count every promise once.
- The longest overdue list has only overdue promises, and has three if there are that many.
- A lane's page lists each of its waiting threads once, longest wait first, with its topic, starting day, wait and whether it's marked as replied to. It counts just those that are closed, and those that are removed.
- The number waiting and the longest wait are right for each lane, and the total sums up the lanes'.
- A wait that's shown on a promise runs from its thread's starting day to the day that it was made. That just the first promise shows one is only tested.
- No reply of the board, and no refusal, depends on people's names, homes, requests, posts or photos. Of threads, it depends only on that list and those counts, and on the day that each promised thread started. So it can't tell a title's words, an author, or who closed or reopened anything, or changed its lane.

## Where the proofs stop
- **They're about accounts, and not people.** Nothing can show that two accounts are two people, or that a resident's isn't a staff member's second one. An organizer who invites two addresses of their own and puts them in a lane can get a reported promise kept, which takes it off the overdue list. The lane is shown their names for a week, but those can be real residents' names, and the same organizer could disable whoever would dispute it. src/promises.tests plays it out. Whoever runs the server, or its mail, is trusted too.
- **Closing is about accounts too.** The same organizer could close a thread from two such accounts, and any organizer can remove one. The public sees both counted, but not which threads they were. Any resident of the lane can reopen a closed one.
- **An organizer chooses a thread's lane, and so who has a say in it.** They could put it among friends, who could close it or confirm its later promises for that lane. Members see the change, with the organizer's name. Outsiders aren't told, but one who compares the board over time can see a thread leave one lane and join another, and a thread's id is on its promises in both.
- **A waiting thread's topic and day are public,** and in a small lane that may be enough to guess whose it is. Its id is sent too, as a promised thread's is, and an id shows the time at which it was made.
- **"Kept on time" goes by the days that two residents give.** Nothing shows that the work was really done by then. Residents who confirmed before the day was asked for are taken to have agreed with the report.
- **Hiding covers one promise's words, reason or note, from then on.** The same name in another has to be hidden too, and nothing takes back what was already read, copied or printed. Members, including liaisons, still read it.
- The rules are about changes, so they say nothing of rows that an earlier release saved. Invisible text from then still loads.
- They take Stet's store, sign-in and clock on trust, and say nothing of a call that panics. They end at what a query returns, before the page draws it.
- The rules would hold of a server that refused everything. It's proved that the check of who may act lets a liaison move or report a promise that's with the project, and a resident answer a report that's waiting for their lane, or close or reopen one of its threads. That the whole request then succeeds is only tested. A liaison's, a say, a reopening or a change of lane is refused once the day's allowance is used up.

## What's checked, or only tested
These are checked on every save, and a change that breaks one saves nothing:
- A step goes at the end of its promise's history, one at a time. The proof that staff can't shorten a delay rests on this, and so does a hiding's staying with the words that it was meant for.
- A say or a reopening goes at the end of its thread's, one at a time.
- A thread starts in its author's lane, at the real time, and keeps its topic. Its title can only be erased, by its author or an organizer.
- A photo is added in its sender's name, is never swapped, and is removed only by them or an organizer.

These are only tested:
- Which characters count as visible, and which names count as the same.
- That a thread loses its title just when its first post is removed, and that each reply by a liaison marks it as replied to.
- The order of the other lists, and so which three promises are the longest overdue. Which promises a thread lists, its status in the forum, the "For you" lists, including the week to dispute, and everything on the page, such as the copied summary and the wrapping of long words.
- That an organizer's request hides the words that they chose, at any stage, and that members still read them.
- That an organizer can change the lane at any stage, that the thread shows each change, and that promises and says from another lane are marked.
- That only an organizer invites, disables or gives a role to anyone, and that a dispute comes with a reason.
- The rest of privacy, such as which resident gave an answer. Tests compare all that outsiders are sent with and without a resident's name, words, home or email address, with different hidden words and organizers who hid them, and with different changes of lane. A name that a liaison types into a promise is public until it's hidden.
- Whole stories, with moves, answers, hidden words, closing and reopening, changes of lane or role, and crashes, which src/model.tests generates and compares with a plain model.
- People acting at once, screens that are out of date, lost replies and restarts.

No native speaker has read the Portuguese.

## Finding your way
- src/state.stet has the data, src/rules.stet its rules, and src/access.stet who may do what. src/progress.stet works out where a promise stands, and src/waiting.stet whether a thread is waiting for one. Most other files in src/ export what a screen calls.
- site/src/ is the page. Each file keeps its English in a table, and site/catalogs/pt-BR.json has the Portuguese. `stet build` lists anything that's untranslated.
- Of Stet's page parts, it uses the look, data_table, zoomable, uploads, dialog, toasts, tabs and icons. It leaves out combobox, since a phone's own select suits a list of lanes, and menus, since nothing has more than three buttons. Waiting threads are a list like the forum's, and not a data_table, since they have one fixed order.

## Putting it online
Stet's pages are experimental.

For a hosting service, run `stet release --verify --target x86_64-linux-gnu` and then `stet deploy docker`, which adds a Dockerfile and out/backup. Ship everything in out/, and give it these settings. `stet doc DEPLOY BACKUPS` has the rest.
- HOST=0.0.0.0 serves other machines, and PORT is 8080 by default. HOSTS lists the names that people call it by, separated by commas, such as notes.example.com or a router's nas.lan or nas.fritz.box. The server refuses any other, apart from an address or a local name such as localhost.
- STET_BEHIND_PROXY=https says that a proxy in front of it handles TLS. With no proxy, as on a local network, set it to `none`. Passwords and cookies then travel unencrypted.
- DATA is the folder that it saves in, which has to be on a disk that lasts. After the first start, set DATA_THERE=1, so that it won't start empty if that disk is missing. Back it up with `out/backup --from FOLDER --to NEW_FOLDER`, and never with cp. Do that before an upgrade too, since a release from before threads could change lane can't open newer data.
- ADMIN_EMAIL and ADMIN_PASSWORD add an organizer. Use an address that's yours, since its mail can reset the password. If no organizer can sign in, a new address adds another.
- SMTP is the mail relay's HOST:PORT, and SMTP_LOGIN is user:password@HOST if it needs a login. MAIL_FROM is the sender's address, and SITE_URL is where a mail's links lead.
