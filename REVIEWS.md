# Reviews

## 9 January 2027, at commit 7583625

One small bug. I found no way to lose a promise or saved data, to book an overlap unconfirmed, or to see another family's grave.

### What I tried
- **On the built server:** a visitor's and another holder's calls, odd names, references, dates and page numbers, the ends of the booking range in another time zone, and 16 overlapping bookings at once. 1,500 random bookings and cancellations agreed with a separate model of the warning, the history and the diary. I also tried 10,000 graves and 10,000 people, a relay that refuses one address, a kill while busy, and a data file cut short.
- **On the page, mostly in Chromium:** a colleague's change under an open form, switching between people and places, lost replies, reloads, midnight, a transfer while the holder is looking, print layout, and random clicks.

### Bugs
**1. A holder can keep two places under one name, if it's typed with other apostrophes, spacing or capitals.**
- Input: in a grave with two free levels, the holder keeps a level under the first name of a pair, and then under the second.
  - `Margaret 'Peggy' Hale` and `Margaret ‘Peggy’ Hale`, as a phone curls it. `Gerard 't Hooft` and `Gerard ‘t Hooft` do the same.
  - `J. R. Hale` and `J.R. Hale`.
  - `Ayşe Yılmaz` and `AYŞE YILMAZ`.
- Right answer: the second is refused with "A place is already kept for that name", as it is for `O'Neil` and `O’Neil`. NOTES.md says that a holder "can't keep a second place in a grave under the same name, whatever its capitals, spacing or apostrophes".
- What it did: it kept both, with no warning. Anyone else's coffin was then refused until the holder released one.
- The burial form misses the same match. With a level kept for `Margaret ‘Peggy’ Hale`, staff who choose "Someone else" and type `Margaret 'Peggy' Hale` don't get "A place is kept under this name".

### For the owner to decide
I saw each of these. No rule clearly forbids them, but each could hurt someone.

Not in README.md or NOTES.md before this review:
1. **The history doesn't say whether a burial used up a promise.** A level is kept for May in each of two graves. She's buried as promised in one, and a namesake is buried in the other. The two histories read the same, though only one grave still has its promise. Only the list of burials says "as promised". Nor does a strike-out's entry say that the promise came back.
2. **Searching for a plot as it's written can hide it.** Among 10,000 graves in rows A to T, "R 1" gave 2,290 rows, with R 1 itself on page 77. "R 12" was on page 7. "R12", with no space, put it first.
3. **The register's search doesn't find someone whose funeral is booked without a promise,** and the diary has no search.
4. **"B-2" can be registered three times,** with a hyphen, a no-break hyphen and an en dash, which a word processor may put in. Each copy has every place free.
5. **A place can be kept for someone whose funeral is already booked as "Someone else".** It's accepted, the form that records the burial gives no hint, and the place is still kept afterwards.
6. **A note's line breaks are lost.** "Dig by hand" and "Kerb is loose", on two lines, reach the diggers as "Dig by hand Kerb is loose".

Gaps that README.md or NOTES.md already names:

7. **Staff can get round a promise with a false record,** by a burial in the promised name or by adding a level that isn't there. The holder's email is the safeguard. When the relay refused it with a 550, it was given up after one try, and only the server's log said so.
8. **One admin can release a place through a second account** in the holder's name, and then give the grave back. The holder's only sign in the release's entry is that it lacks "(you)".
9. **A staff printout of a grave names other families' funerals,** and has each author's email address. Staff might hand it to the holder. NOTES.md's open question is about this.
10. **Staff can correct an unpromised burial into another person's,** with no admin and no reason.
11. **A shallow burial that has already happened can't be recorded** until the holder releases a place. Until then the register counts the level beneath it as remaining.
12. **A strike-out can leave one person with two places,** and an email address that's typed in its reason is shown to the holder.

## 9 January 2027, second review, at commit 830e265

One small bug, in what's drawn. I found no wrong count, no lost data and no leak. The code hasn't changed since the review above, so its bug and its points still stand, and I looked where it didn't.

### What I tried
- **Upgrades:** the data, sessions and open forms of three earlier builds (6117298, c66eebd and e395822), and an email that e395822 had queued. No saved data was lost, and old bookings are marked and warned of.
- **The page's own counting, in Chromium:** 150 graves after 1,609 random changes, with 2,868 choices of person and place in the two forms. The server's answers, the drawings and which choices are blocked or need a tick all agreed with a separate model.
- **Accounts:** repeated, disabled and expired invitations, odd addresses, staff acting on an admin, two admins demoting each other at once, a demotion or an ended session under an open screen, Back after signing out, and posts from another site.
- **Running it:** writes that fail for lack of room, two servers on one folder, a missing folder, a misspelt TZ, one mailbox that keeps deferring among others, and a relay that defers, wants a login or is over its quota.
- **The rest of the page:** double clicks, two people amending at once, jumping between graves with a dialog open, two-digit years, other locales, names with control characters or in other scripts, searching for accented names, and printing to PDF in dark mode.
- **Not tried:** the Dockerfile and out/backup, since this copy of the toolchain can't run `stet deploy docker`.

### Bugs
**1. After a name in Arabic or Hebrew, an overlap's plot and time change places, if the plot has no letters.**
- Input: book `محمد علي` in plot `12` at 11:15. Then fill in a booking for another grave at 11:30 that day, and look at the warning in Chromium. It only shows in a picture, since the page's text is in the right order.
- Right answer: the name, and then "(12, 11:15 AM)". The ticket has each funeral listed by name, plot and time, as in "Joe Stranger (B 2, 11:00 AM)", and staff confirm from that list.
- What it did: it drew "(11:15 ,12 AM)", which reads as a funeral at 12 AM. `שרה כהן` in plot `4/17` at 11:20 was drawn with "(11:20 ,4/17 AM)". The history's entry is drawn the same way. Plot `B 2` was right.

### For the owner to decide
I saw each of these. No rule clearly forbids them, and none is in the list above.

1. **Any staff can shut a holder out, and leave no sign on the grave.** Sam disabled a holder, and then recorded a burial in the promised name. The disabling made no entry and sent no email. The holder got the usual email about the burial, but couldn't sign in to see what had changed. That weakens the safeguard in point 7 of the first review.
2. **A request can wait on someone who can't answer, and the grave doesn't say so.** It still reads "Waiting for the holder" if they're disabled after being asked. A holder whose invitation has expired can be asked too. Their email's link needs a sign-in, "Forgot your password?" sends them nothing, and People still says just "Invited".
3. **The invitation doesn't mention the cemetery or a grave.** Its subject is "You're invited", and it has only a link, a line about choosing a password, and "If you didn't expect this email, ignore it." A relative who does so can't keep or release a place.
4. **A promised burial keeps the name that the holder typed.** A place kept for "Mum" is recorded as the burial of "Mum", and not even an admin can correct that without striking it out. A misspelling is the same. NOTES.md has this rule.
5. **The form that changes a booking can forget its place.** Kit is booked in urn place 3. Choose "Coffin level", then "Level 2", and then "Urn place" again. The form now has urn place 1, and saving a new note moves the funeral there. The choice is on the screen, but nothing points it out.
6. **The email about a transfer doesn't say which grave was taken.** It has no plot and no link, and the former holder can no longer see that grave.
7. **Plots sort by their spaces, though spaces don't tell two plots apart.** The diary and the overlap warning put " Z 9", pasted with a space in front, before "Q 3", and "Q2" after "Q 10".
8. **A full mailbox can lose a holder's email for good.** When the relay answered "552 5.2.2 Mailbox full", it was given up after one try, as with the 550 in point 7 of the first review. A deferral, a missing login and a spent quota were all tried again, and delivered within five minutes.
