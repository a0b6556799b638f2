# Places in the Family Grave

A cemetery's register of the places promised in family graves. Staff record graves and burials, and each grave's holder names the people for whom places are kept. The app draws every grave in section and shows what remains. Before a shallow burial, it shows which levels would be closed off. If a promise needs one of them, the burial waits until the holder has released it. A booked funeral holds its place until the burial is recorded, and staff have a diary of them, with a digging order for each. Staff are warned before they book two funerals that overlap.

A staff printout is for the office's own use. A grave's history there names the funerals that it overlapped in other graves, and has each author's email address. A holder can print their own page, which has neither.

NOTES.md has the rules, and who may do what.

## Starting it

    ADMIN_EMAIL=you@example.com ADMIN_PASSWORD=a-long-password stet run --watch

Open http://127.0.0.1:8081 and sign in as that admin. Register a grave, invite a relative under People, and name them as its holder. `stet run` prints each email, so you can follow the invitation's link yourself. With no settings the server starts too, but nobody can sign in. It needs Node 22.15 or later.

    stet prove                                    # proves the claims, in a few minutes
    stet test --scripts                           # runs the tests, and the scripts in test/, one of which needs Python 3
    stet test --browser src/phone.tests           # checks the layout on a phone and on paper, in Chromium
    stet test --browser src/right_to_left.tests   # checks what's drawn after a name in Arabic or Hebrew
    stet accept                                   # records the saved types, after they change

## What's proved, and what's only tested
Two gaps apply throughout:
- **The page is only tested.** The proofs cover the server, and the counting that the page shares with it. They don't cover which grave the page counts, or the words and shapes that it draws.
- **"Confirmed" means that the request says so.** It's only tested that a form shows the warning, and sends just the tick and the list that staff saw.

### What remains in a grave
These are proved:
- A level beneath a recorded burial is never counted as remaining. A coffin leaves exactly the levels above it, and an urn takes one urn place and no level.
- There's room for a new promise exactly when a place of its kind is left over, after the booked funerals and the other promises.
- The drawing has every place once, and every promise and booking by name. A place is drawn as free or kept only if it remains and no booking takes or closes it. There are as many free and kept places as the figures say.
- The burial form lists exactly the places that remain, with the deepest level first. A burial in that level closes nothing off.
- The warning before a burial has exactly the levels that it would close, and the number of releases that it needs. If it needs none and stops no booked funeral, the grave has room for it, and ends up as forecast.
- No burial is recorded over an empty level, and no funeral is booked or changed over one, unless staff have confirmed it.
- A digging order gives the nearest burial beneath a coffin, and gives none only if nobody lies beneath.
- A grave's row in the register is made from the same places as its drawing. The totals add up the free and promised places of every grave.

### Booked funerals
These are proved:
- Once its day has come, a booked funeral's place and date are accepted for its burial, if that date is in 1500 or later. Every other promise is then still kept, with room for it, and every other funeral can still be recorded. Recording makes other checks too, so that it succeeds as a whole is only tested.
- Cancelling a funeral, or releasing a place, never stops another funeral or leaves a promise without room.
- A place can't be released while its funeral is booked.

### Funerals that overlap
Two funerals overlap if they're in different graves, on the same date and less than 60 minutes apart.
- No funeral is booked or moved so that it overlaps another, unless staff confirmed that one. This is proved of booking and changing, and a new call would need the same claim. That a confirmed booking is accepted is only tested.
- The history's entry for that booking or move has every funeral that it overlaps, and no other kind of entry has any. This is proved, and checked again as it's saved. It's only tested that the entry and the form list nothing extra, have the right names, plots and times, and are in the diary's order.
- An overlap never holds up recording or cancelling. It's proved that neither calls the test for an overlap, and the rest is only tested.
- The diary marks a row exactly when another overlaps it. The test for that is proved, for rows in order of date and time. Gathering and sorting the rows, and marking them on every page, are only tested.

### Every change
These are proved for every change that the server can make, and checked again as each is saved:
- No grave comes to have more places promised than remain.
- Every booked funeral can still be recorded in its place and on its date, with room for the other promises. No grave has two coffins booked.
- Booking, changing or cancelling a funeral leaves the promises as they were, and only staff do those. A booking ends only by a cancellation, or by a burial in its name.
- No request for a release waits on a promise whose funeral is booked.
- A place stops being kept only when a new burial is recorded in that person's name, or when the holder's own release goes in the history.
- Someone who was buried as promised keeps their name and their place in the register. If that burial is struck out, their promise comes back.
- No holder keeps a second place in a grave under the same name, though a strike-out can restore one. Which names count as the same is only tested.
- Only the holder promises a place, though an admin's strike-out restores one. A burial can only fulfill a promise that was being kept.
- No burial is added in a place that's taken, or beneath another, and none is moved. No two people come to share a place, and nobody to lie in one that the grave doesn't have.
- No burial is recorded or corrected with a date before 1500. One that's already saved may stay.
- Only staff register or amend a grave or record a burial, and only an admin strikes one out. But any staff can correct a burial that wasn't promised, even into another person's name.
- Only staff ask for a release or withdraw a request, and only the holder declines one. A refusal stands until staff ask again, or the promise ends.
- A disabled account is never asked for a release, or given a grave.
- Only an admin takes a grave from its holder, and nobody makes their own account the holder. A holder's name doesn't change.
- Every change to a grave adds one entry to its history, with its author and time, and there are no other entries. No entry is altered, and no grave is deleted.
- Each entry saves exactly what happened to the grave's details, holder, promises, bookings, burials and requests. That it has the reason or note that was typed is only tested. So is what the page says of it, including that a burial used a kept place, or a strike-out restored one.

The first two hold because a promise, booking, burial, correction, strike-out or amendment tests its own result, and is refused if it fails. So for those changes they're checked on every call.

Two more rules are checked as each change is saved, but aren't proved: only staff set someone else's name, and no grave is given another's reference.

Graves that an earlier build saved are checked when this one first starts, but only for their room for promises and bookings, and where their burials lie.

### Dates and mail
These are proved, but aren't checked again as a change is saved:
- A promised burial or funeral is never saved with a date before the day of its promise, in the server's time zone. This is proved of recording, correcting, booking and changing, and a new call would need the same claim. That the same day is accepted is only tested.
- A grave's burials, size, reference and bookings never change without an email being queued for its holder, if it has one. The proof stops at the call that queues it. It's only tested that the email is stored and delivered, what it says, that there's just one, that other changes get none, and that a new holder is told of the bookings.

### Who sees what
These are proved for anyone who isn't on the staff, of each call that a holder can make about graves:
- Someone else's grave gets the same refusal as one that doesn't exist, whether they ask for it or its history, or try to keep, release or decline a place in it. That goes for a former holder too.
- A holder's list has each grave that they hold, and no other.
- What they're sent of their own grave and its history depends only on what's saved for that grave.
- The history that they're sent leaves out the funerals that an entry overlapped. That nothing else in it hints at one is only tested.
- That history takes nothing from the accounts, where email addresses are kept.

Apart from the store's rules and indexes, only one function can open a saved grave, and it's proved to refuse anyone but its holder and staff.

src/privacy.stet names the calls that these proofs cover, so a new one has to be added there. That no other call gives anything away, including the diary and the staff's other calls, is only tested. Nothing checks what the timing of a reply gives away, and keeping an open screen up to date is left to Stet.

### Only tested
The rest is only tested:
- that fair requests succeed and do what was asked, and the words of a refusal
- which names and references count as the same, the other rules about dates, and the daily limit on promises
- the booking form's warning about another funeral in the same grave, and that coffins are struck out from the top
- that the history's pages leave nothing out, its "(you)", and the addresses that staff see there
- the register's search and statuses, accounts, and the rest of the mail
- that text in Arabic or Hebrew doesn't turn round what follows it on a screen
- that a digging order fits on one sheet, which is measured in Chromium for A4 and US Letter with half-inch margins

The tests compare the server with plain models, and include races, lost replies, crashes, 10,000 graves and a data folder that an earlier build wrote. The proofs trust Stet's store and its sign-in.

### What the app can't know
The proofs are about the register, and not the ground. Staff who record a false size, reference, burial or date can get round a promise. That's in the history, and the holder is emailed, but the app can't know that they've read it. An email is given up if the relay refuses it or is down for three days, and a crash can send one twice.

Nor can the app tell that two accounts are one person. A dishonest admin could transfer a grave to a second account of their own, and release its places. They could give that account the real holder's name. The former holder is emailed, and if they get the grave back, the release has no "(you)" beside it. Staff see the other account's address. All of that needs someone to look.

Nor can it always tell that two names are one person, or two references one plot. It ignores capitals, spaces, invisible characters and the shape of an apostrophe, a quotation mark or a dash, and counts i, I, ı and İ as one letter. Other accents and punctuation still tell two apart. So "Zoë Hale" and "Zoe Hale" can each have a place, as can "J. R. Hale" and "J R Hale", and "B-2", "B2" and "B/2" are three plots. Doubles that an earlier build saved stay, and nothing points them out.

Nor does it look for email addresses in what people type. One that's put in a name, a note or a reason is shown to the holder as it was written.

Any admin can demote or disable another. The first is called "Admin" in the history, so use it to invite the others by name.

## Where things are

- share/ has the counting: ground.stet for places and burials, plot.stet for promises, bookings.stet for funerals, and section.stet for the drawing. spelling.stet says when two names or references are the same.
- src/ is the server. state.stet has the data, state_rules.stet and history_rules.stet the rules, and access.stet who may do what. overlap.stet says when two funerals overlap, and diary.stet finds them. privacy.stet has the proofs of who sees what.
- site/ is the page, which starts in site/src/app.stet. burial_plan.stet has what the forms for a burial and a booking share. The page uses Stet's look, data tables, dialogs, toasts and searchable select. It leaves out the tabs, so that a grave reads and prints as one page.

## Putting it online
Stet's pages are experimental.

For a hosting service, run `stet release --verify --target x86_64-linux-gnu` and then `stet deploy docker`, which adds a Dockerfile and out/backup. Ship everything in out/, and give it these settings. `stet doc DEPLOY BACKUPS` has the rest.
- HOST=0.0.0.0 serves other machines, and PORT is 8080 by default. HOSTS lists the names that people call it by, separated by commas, such as notes.example.com or a router's nas.lan or nas.fritz.box. The server refuses any other, apart from an address or a local name such as localhost.
- STET_BEHIND_PROXY=https says that a proxy in front of it handles TLS. With no proxy, as on a local network, set it to `none`. Passwords and cookies then travel unencrypted.
- DATA is the folder that it saves in, which has to be on a disk that lasts. After the first start, set DATA_THERE=1, so that it won't start empty if that disk is missing. Back it up with `out/backup --from FOLDER --to NEW_FOLDER`, and never with cp.
- ADMIN_EMAIL and ADMIN_PASSWORD add an admin. Use an address that's yours, since its mail can reset the password. If no admin can sign in, a new address adds another.
- TZ is the cemetery's time zone, such as Europe/London. It decides what today's date is, and so which burials are in the future, which funerals can be booked or are overdue, and on which day each promise was made.
- SMTP is the mail relay's HOST:PORT, and SMTP_LOGIN is user:password@HOST if it needs a login. MAIL_FROM is the sender's address, and SITE_URL is where a mail's links lead. Without mail, nobody can be invited, and no holder is told of a change.
