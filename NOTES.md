# Notes

## Rules that must always hold

- A level beneath a recorded burial is never counted as available, and nobody is buried in it.
- No two people are buried in the same place, and nobody in a place that the grave doesn't have.
- No grave is given another's reference, and no holder keeps a second place in a grave under the
  same name.
- A grave never has more places promised than remain, for coffins or for urns.
- A promised place is only lost when that person is buried, or when the holder releases it and the
  release is recorded. No shallow burial, booking, cancellation, change of size, correction or
  strike-out gets round that.
- No burial that's recorded or corrected fulfills a promise that was made on a later day.
- Once its day has come, every booked funeral can be recorded as booked, with room left for every
  other promise. Any change that would stop one is refused.
- No funeral is booked or moved so that it overlaps another, unless staff were shown that one and
  confirmed. An overlap never holds up recording or cancelling a funeral.
- Only a grave's holder names the people for whom places are kept, or declines to release one.
- Only staff register graves, book funerals and record burials. Only an admin strikes a burial out.
- Nobody makes themselves a grave's holder, and only an admin takes a grave from its holder.
- A person's name doesn't change while they hold a grave.
- A holder sees only their own graves. They can't tell another from one that doesn't exist, and
  learn nothing of a funeral in it.
- The app shows nobody outside the staff another person's email address.
- A grave's burials, size and reference never change without an email being queued for its holder,
  if it has one.
- Every change to a grave is in its history, which says what changed, who did it and when, and
  whether a burial used a kept place or a strike-out restored one. The history is never altered,
  and a grave is never deleted.
- Everything that an earlier build saved still opens, with no promise lost.

## Other rules

### Who may do what
- **A holder** sees their graves' burials, bookings, promises and history, with each booking's time
  and note. They release a place while signed in as themselves, and never on paper. They needn't
  agree to a burial in a free place, a booking or an amendment.
- **Staff** see every grave. They amend graves, name the holder of one that has no holder and no
  promises, change and cancel funerals, correct burials, ask for releases, and invite and disable
  holders. They may hold their own family's grave, if a colleague names them.
- Only staff see the diary, the digging orders and anything about an overlap, even if one person
  holds both graves.
- **An admin** is staff who may also transfer a grave and give roles.
- If a grave has changed since someone's screen showed it, they're stopped and asked to look again
  before they record or strike out a burial, book, change or cancel a funeral, or transfer it.

### Names and references
- Two names, or two plot references, are the same if they differ only in capitals, spaces, invisible
  characters, or the shape of an apostrophe, a quotation mark or a dash. The letters i, I, ı and İ
  count as one. So "A 1 11" and "A 11 1" are one plot, and a row and plot are written "A 1/11".
  Every refusal of a double goes by this rule, and so do the forms' hints.
- Single and double quotation marks differ, so `'Peggy'` and `"Peggy"` are two names. A single one
  is a shape of the apostrophe, and so is a `` ` `` or a `´` that stands by itself.
- Doubles that are already saved can be amended, booked, buried and released. Two graves that share
  a reference may keep it as it's written, and can only change it to one that's unused.
- A name or a reference is shown as it was typed. One in Arabic or Hebrew reads from right to left,
  and doesn't move what follows it on the page.

### Graves and their holders
- A grave has up to 6 coffin levels and up to 12 urn places, and at least one place in all. An
  amendment can't take away the place of a burial, a booking or a promise.
- Urn places are counted separately, and a level is never traded for them.
- A grave has one holder, or none on record. A transfer needs a reason, but no second person and no
  wait. The new holder takes over the promises, bookings, requests, refusals and whole history.
- While someone holds a grave, their invitation can be sent again, but not deleted or put in another
  name.
- A disabled account can't be given a grave, or asked for a release. Staff who ask are told that it
  has to be enabled, or the grave transferred.
- A history is shown and printed 200 entries at a time. It puts "(you)" after the author of each
  entry that the reader's own account made, and "(another account)" after anyone else's name that
  has "(you)" in it.

### The register
- The search finds a grave by its details, its holder, and anyone who is buried, kept a place or
  booked there. A row names a booked person once, even if a place is kept under that name.
- Of the graves that the status filter leaves, any whose reference is the same as the whole search
  comes first, however the register is sorted.
- A place is free if it isn't used, closed off, promised, booked or beneath a booked coffin. The
  totals count the free places, and every promise whether or not it's booked.
- A grave that isn't full and has no free place has the status "All promised or booked", unless a
  request is waiting for its holder.

### Promises
- A promise is for a coffin level or an urn place, and not for a particular one. The drawing puts
  promises in the deepest levels that the bookings leave open, in the order that they're listed.
- A promise is only fulfilled by the kind of burial that it was for. If someone who was promised a
  coffin level is cremated, their urn takes a free place, and the holder releases the level.
- A promised burial or funeral keeps the holder's very spelling of the name. A holder tells a
  namesake apart by a middle name or a year of birth.
- No place can be kept in a grave that has changed 200 times in the last 24 hours, so that nobody
  can fill the server with history. That never holds up a release or a burial.
- Staff may withdraw a request for a release, or ask again after it's declined.

### Burials
- A burial is dated from 1 January 1500 to today, and a coffin no earlier than the one beneath it.
  So old burials are entered deepest first.
- A promised burial can be dated the day of its promise, at the cemetery, or later. The refusal
  gives that day, and says to enter a namesake as someone else.
- A burial that's already saved with a date before 1500, or before its promise, stays and can be
  struck out. Any correction of it, even of the name, needs an allowed date.
- Staff may correct a burial's date, and its name unless it fulfilled a promise. That needs no admin
  and no reason. Any other mistake takes a strike-out.
- A strike-out is for an entry that was made in error, and needs a reason. Coffins are struck out
  from the top down. It reopens the place, but doesn't bring back a booking.
- A strike-out always restores the promise that the burial had fulfilled, with its first day, even
  if that name has since been kept again. One person then has two places until one is released.

### Funerals
- A funeral is booked for a promised person or someone else, with a place, a date, a time and an
  optional note. The date is from today to 365 days ahead, at the cemetery, though an overdue
  booking may keep its date when it's changed.
- A booking has a burial's warnings and refusals, counting the grave's other bookings as buried.
  Staff confirm lost depth when they book, at each change and again when they record.
- A grave may have one coffin booked, and several urns. A coffin can be recorded beneath a booked
  one, if it's dated no later than that. A refusal that a booking causes names the funeral.
- Staff may change the date, time, place, note or an unpromised name, or cancel with a reason. An
  unpromised funeral may move between a coffin level and an urn place. A change that changes nothing
  has no entry in the history.
- A booking never lapses. It ends when it's cancelled, or when the burial is recorded from it. That
  burial's date and place may differ, and its name may not.
- A booked promise's burial has to be recorded from its booking. Until then the holder can't release
  it and is told to contact the office, and staff can't ask for its release. A waiting request has
  to be withdrawn before the promise is booked, and a declined one needn't be.
- A booked place is drawn as "Booked", and the levels beneath it as "Will be closed off". Both count
  as remaining.
- The diary has every booking, in order of date, time and then plot. It marks one "Not yet recorded"
  once its day has passed, and "Overlaps" for as long as it does, confirmed or not.
- A digging order prints on one page. For a coffin, it gives the nearest burial beneath.

### Funerals that overlap
- Two booked funerals overlap if they're in different graves, on the same date, and less than 60
  minutes apart. An overdue one counts.
- Staff confirm overlaps only when they book a funeral, or change its date or time. The form lists
  the others by name, plot and time, in the diary's order, and its confirmation is cleared whenever
  its date, its time or its list changes.
- Staff are stopped and asked to look again if it would overlap one that they weren't shown, or one
  whose name, plot reference or time has changed since. One that no longer overlaps stops nothing.
- Only the entry for that booking or move tells of an overlap. It gives each funeral that it
  overlapped when it was saved, and stays as written.

### Email to a holder
- No email has names in it, and there's none for a change that's refused or changes nothing.
- A holder is emailed when a release is asked for, when they take over a grave with a request
  waiting, and when a grave is taken from them.
- They get one email, "The record of your family grave has changed", for each burial that's
  recorded, corrected or struck out, and each amendment of the reference or the size, though not of
  just the family name or the location. It links to the grave, and says to contact the office if the
  change is unexpected.
- They get one email, "A funeral in your family grave", for each funeral that's booked, changed or
  cancelled, and one on becoming the holder of a grave that has bookings. It says which of those
  happened, and links to the grave.
- An email goes to whoever held the grave at the change, even if their account is disabled, unless
  their invitation has been deleted. Mail being down never holds up a change.
