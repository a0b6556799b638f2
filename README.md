# Places in the Family Grave

A cemetery's register of the places promised in family graves. Staff record graves and burials, and each grave's holder names the people for whom places are kept. The app draws every grave in section and shows what remains. Before a shallow burial, it shows which levels would be closed off. If a promise needs one of them, the burial waits until the holder has released it. A booked funeral holds its place until the burial is recorded, and staff have a diary of them, with a digging order for each. Staff are warned before they book two funerals that overlap.

NOTES.md has the rules, and who may do what.

## Starting it

    ADMIN_EMAIL=you@example.com ADMIN_PASSWORD=a-long-password stet run --watch

Open http://127.0.0.1:8081 and sign in as that admin. Register a grave, invite a relative under People, and name them as its holder. `stet run` prints each email, so you can follow the invitation's link yourself. With no settings the server starts too, but nobody can sign in. It needs Node 22.15 or later.

    stet prove                            # proves the claims, in a few minutes
    stet test --scripts                   # runs the tests, and the scripts in test/, one of which needs Python 3
    stet test --browser src/phone.tests   # checks the layout on a phone and on paper, in Chromium
    stet accept                           # records the saved types, after they change

## What's proved, and what's only tested

### What remains in a grave
These are proved of the counting that the server and the page share:
- A level beneath a recorded burial is never counted as remaining. A coffin leaves exactly the levels above it, and an urn takes one urn place and no level.
- There's room for a new promise exactly when the booked funerals leave more places of its kind than the other promises need. With no bookings, that's when fewer are promised than remain.
- The drawing is given every place once, and just those that remain as free, kept, booked or to be closed off. Only those that the bookings leave are free or kept, and it has as many of each as the figures say. It has every promise and booking by name.
- The burial form is given exactly the places that remain, deepest level first, and that one closes nothing off.
- The forecast behind the warning names exactly the levels that a burial would close, and how many releases it needs. If it needs none and stops no booked funeral, the grave has room for that burial, and ends up as forecast.
- The burial that a digging order gives as beneath a coffin is the nearest one, and there's none only if nobody lies beneath.

On the server, it's proved that recording a burial closes no level unless staff have confirmed it, and that no funeral is booked or changed over an empty level unless they have. The register's rows have the drawing's places, and its totals add up the free and promised places of every grave.

These proofs stop at the values. That the page passes in the right grave, and turns the answers into the right words and shapes, is only tested.

### Booked funerals
These are proved of a grave that passes the rule about bookings, which is under the next heading:
- The grave accepts each booked funeral's burial in its place, and its date passes the check against today and the other burials once that day has come. Every other promise is then still kept, with room for it, and every other funeral can still be recorded.
- Cancelling a funeral, or releasing a place that isn't booked, never stops another funeral or leaves a promise without room. A booked promise's release is refused.

The first is proved of the checks that recording runs, and not of the whole call. That the call then succeeds is only tested, by recording every funeral that's still booked after each of the model's runs.

### Funerals that overlap
Two funerals overlap if they're in different graves, on the same date and less than 60 minutes apart. These are proved:
- When a funeral is booked, or given another date or time, its entry in the history gives every booked funeral that it overlaps. No other entry gives any. This is also checked as each change is saved.
- Booking or changing a funeral only saves such an entry if the call said that staff were shown each funeral in it, and confirmed. This is proved of those two calls, and a new one would need the same claim.
- Recording and cancelling never test for an overlap.
- Given the diary's rows in order of date and time, a row is marked exactly when another overlaps it.

It's only tested that the form sends just the list that it showed and the tick that was given to it, that the list has nothing extra and is in the diary's order, that its names, plots and times are right, and that a confirmed booking is accepted. So is building and sorting the diary's rows.

### Every change
These are proved for every change that the server can make, and checked again as each is saved:
- No grave comes to have more places promised than remain. Promises, bookings, burials, corrections, strike-outs and amendments keep this by testing their own result, so for those it's a check on every call.
- Every booked funeral stays one that could be recorded: its place is open and its own, no coffin beneath has a later date, its promise is still kept, and there's room for the other promises once all have taken place. No grave has two coffins booked. The same changes keep this by testing their own result.
- Booking, changing or cancelling a funeral leaves the promises as they were, and only staff do those. A booking ends only by a cancellation, or by a burial in its name.
- No request for a release waits on a promise whose funeral is booked.
- A place stops being kept only when a new burial is recorded in that person's name, or when the holder's own release goes in the history.
- Someone who was buried as promised keeps their name and their place in the register. If that entry is struck out, their promise comes back.
- Only the holder promises a place, though an admin's strike-out restores one. A burial can only fulfill a promise that was being kept.
- No burial is added in a place that's taken, or beneath another, and none is moved. No two people come to share a place, and nobody to lie in one that the grave doesn't have.
- Only staff register or amend a grave or record a burial, and only an admin strikes one out.
- Only staff ask for a release or withdraw a request, and only the holder declines one. A refusal stands until staff ask again, or the promise ends.
- A disabled account is never asked for a release, or given a grave.
- Only an admin takes a grave from its holder, and nobody makes their own account the holder. A holder's name doesn't change.
- Every change to a grave adds one entry to its history, with its author and time, and there are no other entries. The entry says what happened to the grave's details, holder, promises, bookings, burials and requests, and nothing else happened to them. That it has the reason or note that was typed is only tested.
- No entry is altered, and no grave is deleted.

That only staff set someone else's name, and that no grave is given another's reference, are checked as each change is saved, and aren't proved. The proofs are about this build's changes. Graves that an earlier build saved are checked when this one first starts, but only for their room for promises and bookings, and where their burials lie.

### Dates and mail
These are proved, but aren't checked again as a change is saved:
- Recording or correcting a burial, or booking or changing a funeral, never saves one that's dated before the day, in the server's time zone, when the history says that its promise was made. The store's rules can't see the zone, so this is proved of those four calls, and a new one would need the same claim. That the same day is accepted is only tested.
- A grave's burials, size and reference never change without the email about it being queued for its holder, if it has one. Nor do its bookings without an email about a funeral, unless a burial ends one. This is proved of the one function that saves a grave, and no other module can write one. That there's just one email, that other changes get none, that a new holder is told of the bookings, what it says and that it's delivered are only tested.

### Who sees what
These are proved of the calls that a holder can make about graves, for anyone who isn't on the staff:
- Asking for someone else's grave or its history gets exactly the refusal that an empty register would give. So does trying to keep, release or decline a place in it. That goes for a former holder too.
- A holder's list has each grave that they hold, and no other.
- What they're shown of their own grave and its history depends only on what's saved for that grave, and not on any other.
- An entry saves the funerals that it overlapped, which are in other graves, and the history that they're sent has none of those. That nothing else in it hints at one is only tested.
- The history that they're sent doesn't depend on the accounts, which is where email addresses are kept.

Apart from the store's rules and its indexes of references and funeral dates, only one function can open a saved grave, and it's proved to refuse anyone but its holder and staff.

src/privacy.stet names the calls that these proofs cover, so a new one has to be added there. Each proof covers the whole of its call. Staff get the addresses in a history by a call of their own. That no other route gives anything away, including the diary and the staff's other calls, is only tested: by playing scenes with and without a grave, a promise, a booking, a burial, a request or a release, with two different transfers, with a funeral moved or cancelled, and with and without another funeral for theirs to overlap. Nothing checks what the timing of a reply gives away. An open screen is refreshed by running the same queries as its user, which is left to Stet.

### Only tested
The rest is only tested: that fair requests succeed and do what was asked, the other rules about dates and namesakes, the words of a refusal, the warning about a second coffin, the diary's rows and order, which references count as the same, the daily limit on promises, that the history's pages leave nothing out, its "(you)" and the addresses that staff see there, that coffins are struck out from the top, the register's search and statuses, accounts, the rest of the mail, and all of the page. That a digging order fits on one sheet is measured in Chromium, for A4 and US Letter with half-inch margins. The tests compare the server with plain models, and include races, lost replies, crashes and 10,000 graves. The proofs trust Stet's store and its sign-in.

### What the app can't know
The proofs are about the register, and not the ground. Staff who record a false size, reference, burial or date can get round a promise. That's in the history, and the holder is emailed, but the app can't know that they've read it. An email is given up if the relay refuses it or is down for three days, and a crash can send one twice.

Nor can the app tell that two accounts are one person. A dishonest admin could transfer a grave to a second account of their own, and release its places. They could give that account the real holder's name. The former holder is emailed, and if they get the grave back, the release has no "(you)" beside it. Staff see the other account's address. All of that needs someone to look.

Nor does it look for email addresses in what people type. One that's put in a name, a note or a reason is shown to the holder as it was written.

Any admin can demote or disable another. The first is called "Admin" in the history, so use it to invite the others by name.

## Where things are

- share/ has the counting: ground.stet for places and burials, plot.stet for promises, bookings.stet for funerals, and section.stet for the drawing. spelling.stet says when two names are the same.
- src/ is the server. state.stet has the data, state_rules.stet and history_rules.stet the rules, and access.stet who may do what. overlap.stet says when two funerals overlap, and diary.stet finds them. privacy.stet has the proofs of who sees what.
- site/ is the page, which starts in site/src/app.stet. burial_plan.stet has what the forms for a burial and a booking share. The page uses Stet's look, data tables, dialogs, toasts and searchable select. It leaves out the tabs, so that a grave reads and prints as one page.

## Putting it online
Stet's pages are experimental.

For a hosting service, run `stet release --verify --target x86_64-linux-gnu` and then `stet deploy docker`, which adds a Dockerfile and out/backup. Ship everything in out/, and give it these settings. `stet doc DEPLOY BACKUPS` has the rest.
- HOST=0.0.0.0 serves other machines, and PORT is 8080 by default. HOSTS lists the names that people call it by, separated by commas, such as notes.example.com or a router's nas.lan or nas.fritz.box. The server refuses any other, apart from an address or a local name such as localhost.
- STET_BEHIND_PROXY=https says that a proxy in front of it handles TLS. With no proxy, as on a local network, set it to `none`. Passwords and cookies then travel unencrypted.
- DATA is the folder that it saves in, which has to be on a disk that lasts. After the first start, set DATA_THERE=1, so that it won't start empty if that disk is missing. Back it up with `out/backup --from FOLDER --to NEW_FOLDER`, and never with cp.
- ADMIN_EMAIL and ADMIN_PASSWORD add an admin. Use an address that's yours, since its mail can reset the password. If no admin can sign in, a new address adds another.
- TZ is the cemetery's time zone, such as Europe/London. It decides what today's date is, and so which burials are in the future, which funerals can be booked or are overdue, and on which day each promise was made.
- SMTP is the mail relay's HOST:PORT, and SMTP_LOGIN is user:password@HOST if it needs a login. MAIL_FROM is the sender's address, and SITE_URL is where a mail's links lead. Without mail, nobody can be invited, and no holder is told of a change.
