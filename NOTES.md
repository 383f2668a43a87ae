# Notes

## Rules that always hold
### Who may see and do what
- A **visitor** sees only the forms for signing in, joining and resetting a password. Anyone with an email address may join, as a translator.
- A **translator** reads the catalog, begins projects, books volumes for them or waits in line for those, cancels and renews her own loans, cancels her own requests, lifts her own seals, and prints her own accounts.
- Only a **librarian** changes the catalog, records a handover or a return, or lends a copy at the desk. She can also cancel or renew anyone's loan, cancel anyone's request, and invite and disable translators. A **head librarian** also gives out roles.
- Only a translator and the librarians see her projects, her loans, her requests and her email address. To anyone else they don't exist. Others see the days for which a copy is taken, and never who has it or what for.
- Two people may have the same name, so her address goes with it wherever a librarian sees whose project, loan or request it is, and on her account.
- A form saves only to the thing that it was opened on. It stays with that, and keeps what was typed, whatever happens to other things meanwhile. The form for booking a volume keeps its project until she chooses another.

### The seal
- A volume is sealed for her if any part of it, by today's catalog, translates her work into her language, and she hasn't lifted that project's seal.
- A sealed volume is never handed to her, for any of her projects, even if she's a librarian.
- A volume that becomes sealed while she has it is recalled. It can't be renewed, her account says that she had it, and she and the desk are told that it should come back unread. The screen of each project that seals it gives its title and shelfmark, whichever project she borrowed it for.
- Neither a seal nor lateness hides another warning about a loan, or adds one. A loan that has two warnings shows both, and counts in both of the desk's figures.
- Nobody but she can lift her seal, not even a librarian. It's dated at that moment, and what she had been handed by then is recorded with it. Neither is ever changed, and the seal is never put back.
- A project is never removed, and never changes its owner, work, language or starting date.

### The catalog
- No work, volume or copy is ever removed, so an old loan always has its volume.
- Any librarian may correct a work or an entry, even one that's sealed for her. Each correction to a work, or to a volume's parts, is recorded with its date and who made it. That record is never changed or removed.
- Once she has begun a project, no correction changes which work her account names, or which earlier translations it says that she had, without the account saying so. A translation that's only retitled, or credited to another name, counts as the same one.

### Lending
- No copy is promised to two people for the same day, and a copy that's out isn't handed to anyone else until it's back.
- A set is booked whole, or not at all. If it's refused, everything stays as it was, including the set that it would have replaced.
- Nobody books or asks in someone else's name. Serving the line is the only way in which one person's action books for another, or one translator's changes another's booking.
- Lending at the desk is the only other way to make a loan in someone else's name. That loan is out from that moment, and is recorded once. It never moves a booking, even if another copy is free for that, and it changes no request. If it's refused, it leaves no loan, no mail and no line on her account.
- A handover or a return is dated when it's recorded, and is never changed or removed.

### The line
- Nobody jumps the line. No request is left in it while it could be booked, and of two that could be, the older goes first.
- The line books only what she asked for, once, and only what she could have booked herself at that moment.
- Mail never holds up or undoes a booking or a loan.

## Other rules
### Projects and bookings
- She can't begin a project for the same work and language as one of hers that's still sealed.
- A booking is for up to 12 weeks, includes its first and last days, and can be made up to two years ahead. It gets the first copy, by letter, that's free for all of its days.
- She can have 40 volumes out or booked, and one copy of a volume at a time. So a renewal stops short of her own next booking of it, and that isn't handed over until the first copy is back.
- A sealed volume can be booked only in a comparison set, and its librarian's note is hidden from her.
- A project has one set waiting at a time. Booking another replaces what she hasn't collected. She can also cancel one volume of it.
- A booking can be collected up to three days early if a copy is free, and until its last day, after which it has lapsed. If its copy is late, the desk offers another that's free.
- She can renew until four weeks from today, or the day before that copy's next booking, as often as she likes. An early return frees the rest of a loan's days.
- There are no fines. An overdue loan can't be renewed. Until it's back, she can't book or change a set, and nobody can book that copy.

### A booking that can't be collected
- If its copy is late or withdrawn and no other is free, its status is "Booked, but no copy". The desk's figure of that name counts those bookings, and not the line.
- If a copy could be handed over but for one that she still has, its status is "Waiting for her other copy to come back" instead. That includes the three days on which she could collect it early. If the one that she has is the only copy that would do, it's as for any copy that's out.
- The question before she lifts a seal names any volumes with no copy in that project's set, and follows changes while it's open. She may still lift it.

### The desk
- The desk records the copies that were ticked, or else none. A row that leaves its tray, as when it's canceled, loses its tick.
- To lend a copy at the desk, a librarian gives its shelfmark, in either case and with or without leading zeros, a project, and a last day. The form offers 28 days, counting today. That very copy is then out to the project's translator, as an ordinary loan outside any set. It's refused, with the reason, and the form keeps what was entered, if:
  - the shelfmark is unknown, or the copy is out, withdrawn or promised for any of those days. If it's promised from a later day, the librarian is told the last day that would fit.
  - the last day is past, the translator is disabled, or the volume is sealed for her.
  - her limits on length, number, copies or anything overdue would refuse that booking. So if she has already booked that volume for some of those days, the desk hands over her booking instead, or cancels it first.

### Waiting in line
- Wherever no copy is free for a volume or a set, she's offered a place in line. A request has her project, the volumes, the length (in weeks, for a set), and the earliest and latest first day that would suit her. Those are from 0 to 84 days apart, and neither is past or over two years ahead. It's also refused for whatever would refuse that booking on the earliest day, except that no copy is free.
- She can have 10 requests in line, and an eleventh is refused even if it could be booked at once. Asking again for the same single volume, for any of her projects, or for the same project's set, replaces the request and goes to the back.
- A request holds no copy, isn't among her 40, and is never on her account.
- The line is served as soon as anything allows it, including a new request or a new day, and before anyone books, renews, or is handed or lent a copy. When she moves her own set, she gets her new weeks before the line gets the old ones.
  1. First come bookings whose copy is withdrawn or lost, or is overdue once their days have begun. Earliest booked first, each moves to a copy that's free for the days that it has left, if there is one.
  2. Then the oldest request that she could now book herself, under every rule, is booked for her. It gets its full length, from the earliest first day that's possible and suits her. A set replaces what she hasn't collected of that project's set. Then it starts again from 1.
- A request that can't be booked is passed over and keeps its place, and so is a disabled translator's. It lapses once its latest first day has passed.
- Her project's screen lists its requests, and the desk shows the whole line, oldest first. Each request says what it's waiting for if it began as early as it still could: anything of her own that's in the way, or else the volumes that have no free copy. After a return, the desk says whom the line has just booked that volume for.

### Mail
- She's mailed the titles and days when a request lapses or is booked after waiting, even if she has been disabled. She's mailed the title, shelfmark and last day of a copy that's lent at the desk.
- There's no mail if a request is booked as she asks, replaced or canceled, or if a booking moves.
- Mail that can't be sent is tried again until it is, also after a restart.

### Her account
- It lists what was handed to her, and not what she only booked. Before and after go by the order in which things were recorded, and the lines on each side by their dates. It includes her loans for other projects, if the volume has an earlier translation of the work or is among the account's corrections.
- It has a section of corrections, unless there are none. What one save changed is one row, with its date and its librarian's name, and is marked if she made it herself. The rows are in the order in which they were made, and a volume there has today's title. "After" goes by the order in which things were recorded, and a correction after the lifting counts too. It lists only these:
  - A change to her work's title, author or language after she began the project, with the old words and the new.
  - A translation of her work into her language that was added to, or taken off, a volume that she has been handed for any project. It has to have come after she began this project or was first handed that volume, whichever was earlier. Changing a part's work, language or form counts, if the part starts or stops being such a translation. So does removing a part and entering it afresh.
- If a volume in that section lists no such translation today, the account's summary also counts her loans of it before the lifting, or so far, and points to the section.
- Dates are printed in the server's present time zone, and a seal's time is followed by the offset from UTC that applied there at that moment.

### Keeping the catalog
- A work is refused if another has the same title and author. Spaces and punctuation never tell two works apart, even inside a word, and nor do case, accents or the order of the author's names. If two entries for one work are already saved, either can be corrected, even to the other's very words, so long as that doesn't make it the same as a work that it wasn't before.
- An entry is refused if it calls a translation the original, or is a translation or a facing-page edition that lists none.
- A search can have up to 500 characters.
- The sample holdings can only be loaded into an empty catalog.
