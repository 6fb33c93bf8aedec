# You Said by Friday

A neighborhood forum for a sewer project. Residents report open trenches, blocked steps and missing connections in their lane. The project's liaison replies, and can attach a promise with a date. Only the lane's residents can say that it was kept, and a public board shows each lane's kept, moved and overdue promises. It's made for phones, in Brazilian Portuguese and English.

NOTES.md has the open questions, who may do what, and the rules.

## Starting it
    ADMIN_EMAIL=you@example.com ADMIN_PASSWORD=… stet run    # then open http://127.0.0.1:8081

Those two settings add the first organizer, who should be from the residents' association. Sign in, add the lanes, and invite a liaison from People. Residents join by themselves, say where they live, and wait for an organizer to let them in. Codes and invitations go by mail, which `stet run` prints. Any organizer can demote or disable any other.

    stet test --scripts    # needs Node 22.15 or later, and Chromium
    stet prove

## What's proved
Of every change that the server can save (src/rules.stet):
- A promise, with its first date, is never changed or erased. Nor is a move, a report, a confirmation or a dispute, and each of those has its real author and time.
- Only a liaison makes a promise, moves its date or reports it done.
- Only a resident of the promise's lane confirms or disputes it, and never someone who is staff or is on record as having been.
- Only an organizer says who lives in which lane.
- Nobody posts in another's name, and all that can happen to a post's words is that its author or an organizer removes them.

Of any promise's history (src/progress.stet):
- It's kept just when two different people have confirmed its latest report, and nobody has disputed that.
- Its lateness runs from its first date to today, or once it's kept, to the day of that report. No move or report makes an overdue promise any less late.
- Its list of dates begins with the first, and has every date that it was moved to.

## What's checked, or only tested
That anyone whom an organizer makes staff is put on record, and that a move has a reason, are checked on every save. These are only tested:
- That the first organizer is put on record as staff too.
- Loading a promise's history from the store, the board's counts, what day it is in Brazil, and everything on the page.
- When each step is allowed, such as the week for disputing a kept promise.
- Privacy. Tests compare all that outsiders are sent with and without a resident's name, words, home or email address. A liaison could still type a name into a promise.
- People acting at once, screens that are out of date, lost replies, crashes and restarts.

Nothing can show that two accounts are two people. That rests on the organizers. No native speaker has read the Portuguese.

## Finding your way
- src/state.stet has the data, src/rules.stet its rules, and src/access.stet who may do what. src/progress.stet works out where a promise stands. Most other files in src/ export what a screen calls.
- site/src/ is the page. Each file keeps its English in a table, and site/catalogs/pt-BR.json has the Portuguese. `stet build` lists anything that's untranslated.
- Of Stet's page parts, it uses the look, data_table, zoomable, uploads, dialog, toasts, tabs and icons. It leaves out combobox, since a phone's own select suits a list of lanes, and menus, since nothing has more than three buttons.

## Putting it online
Stet's pages are experimental.

For a hosting service, run `stet release --verify --target x86_64-linux-gnu` and then `stet deploy docker`, which adds a Dockerfile and out/backup. Ship everything in out/, and give it these settings. `stet doc DEPLOY BACKUPS` has the rest.
- HOST=0.0.0.0 serves other machines, and PORT is 8080 by default. HOSTS lists the names that people call it by, separated by commas, such as notes.example.com or a router's nas.lan or nas.fritz.box. The server refuses any other, apart from an address or a local name such as localhost.
- STET_BEHIND_PROXY=https says that a proxy in front of it handles TLS. With no proxy, as on a local network, set it to `none`. Passwords and cookies then travel unencrypted.
- DATA is the folder that it saves in, which has to be on a disk that lasts. After the first start, set DATA_THERE=1, so that it won't start empty if that disk is missing. Back it up with `out/backup --from FOLDER --to NEW_FOLDER`, and never with cp.
- ADMIN_EMAIL and ADMIN_PASSWORD add an organizer. Use an address that's yours, since its mail can reset the password. If no organizer can sign in, a new address adds another.
- SMTP is the mail relay's HOST:PORT, and SMTP_LOGIN is user:password@HOST if it needs a login. MAIL_FROM is the sender's address, and SITE_URL is where a mail's links lead.
