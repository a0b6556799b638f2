# Reviews

## 9 January 2027, at commit 7583625

One small bug. I found no way to lose a promise or saved data, to book an overlap unconfirmed, or to see another family's grave.

### What I tried
- **On the built server:** a visitor's and another holder's calls, odd names, references, dates and page numbers, the ends of the booking range in another time zone, and 16 overlapping bookings at once. 1,500 random bookings and cancellations agreed with a separate model of the warning, the history and the diary. I also tried 10,000 graves and 10,000 people, a relay that refuses one address, a kill while busy, and a data file cut short.
- **On the page, mostly in Chromium:** a colleague's change under an open form, switching between people and places, lost replies, reloads, midnight, a transfer while the holder is looking, print layout, and random clicks.

### Bugs
**1. A holder can keep two places under one name, if it's typed with other apostrophes, spacing or capitals.**
- Input: in a grave with two free levels, the holder keeps a level under the first name of a pair, and then under the second.
  - `Margaret 'Peggy' Hale` and `Margaret ‘Peggy’ Hale`, as a phone curls it. `Gerard 't Hooft` and `Gerard ‘t Hooft` do the same.
  - `J. R. Hale` and `J.R. Hale`.
  - `Ayşe Yılmaz` and `AYŞE YILMAZ`.
- Right answer: the second is refused with "A place is already kept for that name", as it is for `O'Neil` and `O’Neil`. NOTES.md says that a holder "can't keep a second place in a grave under the same name, whatever its capitals, spacing or apostrophes".
- What it did: it kept both, with no warning. Anyone else's coffin was then refused until the holder released one.
- The burial form misses the same match. With a level kept for `Margaret ‘Peggy’ Hale`, staff who choose "Someone else" and type `Margaret 'Peggy' Hale` don't get "A place is kept under this name".

### For the owner to decide
I saw each of these. No rule clearly forbids them, but each could hurt someone.

Not in README.md or NOTES.md before this review:
1. **The history doesn't say whether a burial used up a promise.** A level is kept for May in each of two graves. She's buried as promised in one, and a namesake is buried in the other. The two histories read the same, though only one grave still has its promise. Only the list of burials says "as promised". Nor does a strike-out's entry say that the promise came back.
2. **Searching for a plot as it's written can hide it.** Among 10,000 graves in rows A to T, "R 1" gave 2,290 rows, with R 1 itself on page 77. "R 12" was on page 7. "R12", with no space, put it first.
3. **The register's search doesn't find someone whose funeral is booked without a promise,** and the diary has no search.
4. **"B-2" can be registered three times,** with a hyphen, a no-break hyphen and an en dash, which a word processor may put in. Each copy has every place free.
5. **A place can be kept for someone whose funeral is already booked as "Someone else".** It's accepted, the form that records the burial gives no hint, and the place is still kept afterwards.
6. **A note's line breaks are lost.** "Dig by hand" and "Kerb is loose", on two lines, reach the diggers as "Dig by hand Kerb is loose".

Gaps that README.md or NOTES.md already names:

7. **Staff can get round a promise with a false record,** by a burial in the promised name or by adding a level that isn't there. The holder's email is the safeguard. When the relay refused it with a 550, it was given up after one try, and only the server's log said so.
8. **One admin can release a place through a second account** in the holder's name, and then give the grave back. The holder's only sign in the release's entry is that it lacks "(you)".
9. **A staff printout of a grave names other families' funerals,** and has each author's email address. Staff might hand it to the holder. NOTES.md's open question is about this.
10. **Staff can correct an unpromised burial into another person's,** with no admin and no reason.
11. **A shallow burial that has already happened can't be recorded** until the holder releases a place. Until then the register counts the level beneath it as remaining.
12. **A strike-out can leave one person with two places,** and an email address that's typed in its reason is shown to the holder.
