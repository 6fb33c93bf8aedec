# You Said by Friday

This is a neighborhood forum for a sewer project. Residents report open trenches, blocked steps and missing connections in their lane. The project's liaison replies, and can attach a promise with a date. Only the lane's residents can say that the promise was kept. A public board shows each lane's kept, moved and overdue promises, and the problems that are still waiting for a date. Organizers from the residents' association add the lanes and let people in.

It's a web app with its own server, made for phones, in Brazilian Portuguese and English. NOTES.md has who may do what, and the rules.

## From an empty server to a kept promise
Run this in the project's folder. It adds the first organizer, and saves everything in a new folder, data/. To start again from nothing, stop it and delete that folder.

    ADMIN_EMAIL=olga@example.com ADMIN_PASSWORD=said-by-friday stet run

Once it prints `ready 8080`, open http://127.0.0.1:8080/?lang=en. You'll play four people in turn. No mail is sent, and the terminal prints it instead, on lines that are marked `mail:`.

1. **Olga adds a lane.** Press "Sign in", and sign in as `olga@example.com` with the password `said-by-friday`. Press "Add the lanes", type `Beco do Sol`, and press "Add lane".
2. **She invites two residents and a liaison.** On "People", press "Invite someone". Give the name `Ana`, the email `ana@example.com` and the lane Beco do Sol, and press "Invite". Do the same for `Bia` at `bia@example.com`. Then invite `Lia` at `lia@example.com`, with the role "Project liaison". The terminal now has a link for each of them.
3. **Ana reports a problem.** Open her link, type the password `said-by-friday`, and press "Set password". Press "Sign in with it", and sign in as `ana@example.com`. Press "Report a problem", and choose "Open trench". Type `Trench by the bakery` and `It's been open for weeks.` in the two fields, and press "Post".
4. **Lia promises to mend it.** Use her link and sign in, in the same way. Open "Trench by the bakery", type the reply `We're on it.`, and turn on "Attach a promise". Type `Close the trench`, and pick the first of the three Fridays. Press "Reply and promise", and then "Promise it".
5. **She reports the work done.** Press "Report it done", and then "Ask the lane to check". The promise isn't kept yet, and she has no way to confirm it.
6. **Bia confirms it.** Use her link and sign in. Press "Yes, it's done", and then "I've seen it". The promise now says "1 of 2 confirmed".
7. **So does Ana.** Press the round picture at the top right, and then "Sign out". Sign in as Ana, and press the same two buttons.
8. **Anyone can see that it was kept.** Sign out again. The public board counts 1 under "Kept". Press "Beco do Sol", and "Close the trench" is marked "Kept on time", with nobody's name.

In real use, residents also join by themselves, say where they live, and wait for an organizer to let them in. Any organizer can demote or disable any other.

## What's proved, in short
Stet's prover shows that these hold of the server, for every request that it could get:
- A promise is kept just when two different accounts have confirmed its latest report, and none has disputed that. Only the lane's residents can do either, and never an account that is or has been staff.
- Lateness runs from the first date promised. Moving a date takes a reason, and no promise or step is ever changed or erased.
- The public board's counts are right. What it sends has no words that an organizer has hidden, and doesn't depend on anyone's name, home or photos, or on what their posts say.
- A thread waits from the day that it started until it's promised, removed, or closed by its own lane.

The proofs are about accounts, and not people, so they don't stop an organizer who invents residents. That steps and votes are saved in order is checked on every save, and isn't proved. Everything on the page is only tested, and so are signing in, who may read the forum, and that what's saved is what the person entered. The details come after the next two sections.

    stet prove
    stet test --scripts    # needs Node 22.15 or later, and Chromium

## Words
The code and these notes use each of these for one thing.
- A *step* is what happens to a promise after it's made. That's a liaison's *move* of its date, their *report* that the work is done, or an answer.
- An *answer* is a resident's *confirmation* or *dispute* of a report. A *reply* is a post in a thread.
- A *vote* is a resident's *say* of "No date needed", which may close a thread, or their *reopening* with "Still a problem".
- A thread's *standing* is promised, removed, closed or *waiting* for a date. A promise has a *stage* instead, and a newcomer's request is *pending*.

## Known bugs and gaps
These four bugs haven't been fixed:
- U+FFFC, which stands in for a picture in pasted text, passes as visible. So a reason, a promise or a lane's name can show nothing, and two lanes can look alike.
- A drawing on a transparent background is saved as a black square.
- A direction control in a name, such as U+202E, turns the rest of that line of a promise's story backward.
- Two refusals are in English on the Portuguese page. A resident gets one at /people or /organize/lanes, and an organizer gets the other on withdrawing an invitation that has just been accepted.

The rest follow from the rules as they stand, but each could hurt someone.

**Organizers are trusted,** as is whoever runs the server or its mail.
- One who invites two addresses of their own, even under real residents' names, can get a reported promise kept or a thread closed. They can also disable whoever would object. Once the week for disputing it is over, the promise stays kept even if those accounts are found out. src/promises.tests plays out the false confirmations.
- One can put a thread among friends, who could close it or confirm its later promises. Putting it back in a lane that had closed it takes it off the board, and the other lane can't reopen it. Any organizer can also remove a thread.
- Swapping two lanes' names swaps their records on the board, and leaves no trace.
- One who has been disabled can come back through an invitation that they sent earlier, and disable the others. People doesn't show who sent an invitation.

**The board can mislead.**
- Any promise ends a thread's wait for good, even one to "send someone to look". So does one for two years ahead, which isn't overdue until then, even if it's at once moved to Friday.
- A thread's author can end its wait by removing its first post, even after a neighbor has reopened it.
- A promised thread that changes lane is neither waiting nor counted in its new lane. If the lane changes just as a liaison is promising, the promise goes to the new one, for good.
- One resident can stop a promise from ever being kept, by disputing each report. A mistaken dispute can't be taken back, and can make work late that was on time.
- No promise can be kept in a lane with one resident, and only organizers are warned of that.
- "Kept on time" goes by the days that two residents give, and nothing shows that they're true. A photo that's added later looks as old as its post.
- On a phone, a long board's headings scroll away. With 110 lanes, the browser's Find misses those that are far down.

**Looking after people has rough edges.**
- Someone who is invited as staff by mistake can never confirm a promise, even if that's corrected before they sign in.
- "Save the lane" erases a resident's request to move without showing it, and they aren't told.
- "Waiting to be let in" has no email addresses, shows a resident who is moving as a newcomer, and still lists disabled accounts.

**Privacy has limits.**
- A waiting thread's topic, day and id are public, and an id shows when it was made. In a small lane that may be enough to guess whose it is. Someone who compares the board over time can also see a thread change lane.
- A name that a liaison types is public until it's hidden. Hiding covers one passage from then on, and takes back nothing that was read, copied or printed. Members still read it.

## The proofs in detail
**src/rules.stet** says who may change what. These of its rules are proved of every change that the server can make.
- No promise, step, vote or change of lane is ever changed or erased, and each has its real author and time. A post has its real author, role and time, and can only lose its words, to a mark that says truly whether its author or an organizer removed them.
- Only a liaison promises, moves or reports. A date is from today to 730 days ahead, and a promise is made to the lane that its thread is in. Only a liaison gets a thread marked as replied to, and the mark stays.
- Only a resident of the promise's or the thread's lane answers or votes, and never an account that is or has been staff.
- Each step comes in its turn. There's no move or report while the lane is checking or once it's kept, no answer before a report or given twice, and no confirmation of a disputed report. A kept promise takes no step after the seventh day from its second confirmation. A confirmation gives a day from its report's through today.
- Only a waiting thread takes a say, one from each account in each lane until it's reopened. Only a closed one is reopened.
- A thread starts at the real time in its author's lane, and keeps its author, start and topic.
- Only an organizer hides or shows words, changes a thread's lane, says who lives where, or names a lane. No lane is removed. Hiding, voting and changing a lane touch no promise or step, and a change of lane alters nothing else that's saved of its thread.
- Only the person or an organizer changes their name or their request. Each thread, post, promise, move, report, vote and change of lane takes one of its author's 300 for the day, apart from a dispute's reason.
- The checks that writing is visible, and that no lane is named like another, are always made. What counts as visible or as the same name is only tested.

**src/progress.stet** works out where a promise stands. Its lateness runs from its first date to today, in Brasília's days. Once it's kept, that runs to the later of the days given by the two who got it kept, and a further confirmation changes nothing. A move or a report never gets it kept, or makes it less late if it's overdue. Its list of dates has the first and then each move's, in order.

**src/waiting.stet** works out a thread's standing. One that isn't promised or removed is closed just when two different accounts have given a say in its present lane since it was last reopened. If it has never been reopened, its author's say in that lane is enough. So no one account closes someone else's thread, and a reopening always reopens it.

**src/board.stet,** with records.stet and problems.stet, makes the public board, which has one row for each lane. A promise is sent with its saved lane, dates and steps, and its words unless they're hidden, both there and in its thread. A lane's page lists each of its promises once, and each of its waiting threads once, longest wait first. Every count and wait is right, for each lane and in total. "Longest overdue" has only overdue promises, and three if there are that many.

**src/privacy.stet** shows that nothing that the board sends, even a refusal, depends on people's names, homes, requests or photos, or on what their posts say. Of threads it tells only those lists, counts and waits, and which thread each promise is in.

**Two mutations** have claims of their own. An invitation puts its account in the lane that it names, or in none. A change of lane puts the thread in the lane that was asked for.

### Where the proofs stop
- They take Stet's store, sign-in and clock on trust, and say nothing of a call that panics. They end at what a query returns, before the page draws it.
- The rules are about changes, so they say nothing of rows that an earlier release saved. Invisible text from then still loads.
- The rules say who may save a date, a day or an answer, and when. They'd still hold if a promise were saved with another date in range, or a confirmation as a dispute.
- They'd also hold of a server that refused everything. It's proved that src/access.stet lets a liaison move or report a promise that's with the project, and lets a resident answer a report that their lane is checking, or vote in their turn. That the whole request then succeeds is only tested.

### Checked on every save
A change that breaks one of these saves nothing, but they aren't proved.
- A step goes at the end of its promise's history, and a vote at the end of its thread's, one at a time. Whatever is proved of "the latest report" or "since it was last reopened" rests on that order. So does the proof that staff can't shorten a delay, and that the right words stay hidden.
- A thread's title can only be erased, by its author or an organizer.
- A photo is added in its sender's name, is never swapped, and is removed only by them or an organizer.

### Only tested
Whatever isn't named above is only tested. Most tests are scenes, which run the real page against the real server, with people acting at once, screens that are out of date, lost replies and restarts. These matter most:
- That only members read threads and see photos, and that the board doesn't tell which resident answered. src/access.tests compares all that outsiders are sent with and without each secret.
- That only an organizer invites, disables or gives a role, and that an account in use can't be invited.
- That a dispute comes with a reason, and that a kept promise can be disputed for all of its week.
- That an organizer's request hides the words that they chose, and that members still read them.
- That a thread loses its title just when its first post is removed, that each reply by a liaison marks it, and that just its first promise shows a wait.
- The order of the other lists, including that "Longest overdue" has the three longest, and what's in the forum and on "For you".
- Everything on the page, though the compiler does check that only the photo viewer uses the kind of dialog that closes at a tap beside it.

src/model.tests also generates whole stories, and compares the server with a plain model. src/photos.tests does that for the photo viewer, and src/readme.tests plays the example above. Nobody has tried a real phone, a printer, a mail relay or a backup, and no native speaker has read the Portuguese.

## Finding your way
- src/state.stet has the data, src/rules.stet its rules, and src/access.stet who may do what. Most other files in src/ export what a screen calls. AGENTS.md has what to remember when you change them.
- site/src/ is the page. Each file keeps its English in a table, and site/catalogs/pt-BR.json has the Portuguese. `stet build` lists anything that's untranslated.
- Of Stet's page parts, it uses the look, data_table, zoomable, uploads, dialog, toasts, tabs and icons. It leaves out combobox, since a phone's own select suits a list of lanes, and menus, since nothing has more than three buttons. Waiting threads are a list like the forum's, and not a data_table, since they have one fixed order.

## Putting it online
Stet's pages are experimental.

For a hosting service, run `stet release --verify --target x86_64-linux-gnu` and then `stet deploy docker`, which adds a Dockerfile and out/backup. Ship everything in out/, and give it these settings. `stet doc DEPLOY BACKUPS` has the rest.
- HOST=0.0.0.0 serves other machines, and PORT is 8080 by default. HOSTS lists the names that people call it by, separated by commas, such as notes.example.com or a router's nas.lan or nas.fritz.box. The server refuses any other, apart from an address or a local name such as localhost.
- STET_BEHIND_PROXY=https says that a proxy in front of it handles TLS. With no proxy, as on a local network, set it to `none`. Passwords and cookies then travel unencrypted.
- DATA is the folder that it saves in, which has to be on a disk that lasts. After the first start, set DATA_THERE=1, so that it won't start empty if that disk is missing. Back it up with `out/backup --from FOLDER --to NEW_FOLDER`, and never with cp. Do that before an upgrade too, since a release from before threads could change lane can't open newer data.
- ADMIN_EMAIL and ADMIN_PASSWORD add an organizer. Use an address that's yours, since its mail can reset the password. If no organizer can sign in, a new address adds another.
- SMTP is the mail relay's HOST:PORT, and SMTP_LOGIN is user:password@HOST if it needs a login. MAIL_FROM is the sender's address, and SITE_URL is where a mail's links lead.
