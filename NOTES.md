# Notes

## Open questions
- **Should a new translator's name on a part be listed?** It isn't, as the ticket says. So a librarian can type one name over another, or retitle the volume, and the account marks the same loan as an earlier translation under the new words. The alternative is to list those too, which the record already allows for a name.
- **Should a correction tell two librarians of one name apart?** It gives only the name, since a librarian may be a translator too, and no other translator learns her address.

## Rules that always hold
### Who may see and do what
- A **visitor** sees only the sign-in form.
- A **translator** reads the catalog, begins projects, books volumes for them, cancels and renews her own loans, lifts her own seals, and prints her own accounts.
- A **librarian** also keeps the catalog, sees every project, records handovers and returns, and can cancel or renew anyone's loan. A librarian who translates isn't handed a volume that's sealed for her either.
- A librarian can invite and disable translators, and a **head librarian** also gives out roles.
- Only she and the librarians see her project, her loans and her email address. To anyone else they don't exist.
- Others see the days for which a copy is taken, and never who has it or what for.
- Anyone with an email address may join, as a translator. Two people may have the same name, so her address goes with it wherever a librarian sees whose project or loan it is, and on her account.

### The seal
- A volume is sealed for her if any part of it translates her work into her language, and she hasn't lifted that project's seal.
- A sealed volume is never handed to her. The seal follows her across her projects, so a volume that one seals can't be borrowed for another.
- Seals go by the catalog as it is today. A volume that becomes sealed while she has it is recalled: she and the desk are told that it should come back, it can't be renewed, and her account says that she had it.
- Nobody but she can lift her seal, not even a librarian.
- The seal is dated at the moment that she lifts it. That date is never changed, and the seal is never put back. What she had been handed by then is recorded with it, and never changed either.
- A project is never removed, and never changes its owner, work, language or starting date.

### Corrections to the catalog
- Any librarian may correct a work or an entry, even one that's sealed for her. She needs no second librarian.
- Each correction to a work, or to a volume's parts, is recorded with its date and who made it. That record is never changed or removed.
- Once she has begun a project, no correction changes which work her account names, or which earlier translations it says that she had, without the account saying so.

### Lending
- No copy is promised to two people for the same day.
- A copy that's out isn't handed to anyone else until it's back.
- A set is booked whole, or not at all. If it's refused, everything stays as it was, including the set that it would have replaced.
- Nobody books in someone else's name.
- Only a librarian records a handover or a return. Each is dated when it's recorded, and is never changed or removed.
- Only a librarian changes the catalog. No work, volume or copy is ever removed from it, so an old loan always has its volume.

## Other rules
- A booking is for up to 12 weeks, includes its first and last days, and can be made up to two years ahead. She can have 40 volumes out or booked, and one copy of a volume at a time. So a renewal stops short of her own next booking of it, and that isn't handed over until the first copy is back.
- A booking gets the first copy, by letter, that's free for all of its days.
- A copy that a cancellation or a return frees goes to whoever books it first, even if an earlier booking is waiting for one.
- There's no quota on how many projects she begins, or how often she books and cancels.
- A sealed volume can be booked only in a comparison set, and its librarian's note is hidden from her. A translation into another language isn't sealed.
- A project has one set waiting at a time. Booking another replaces what she hasn't collected. She can also cancel one volume of it.
- A booking can be collected up to three days early if a copy is free, and until its last day, after which it has lapsed. If its copy is late, the desk offers another that's free.
- The desk records the copies that were ticked, or else none. A row that leaves its tray, as when it's canceled, loses its tick.
- An early return frees the rest of a loan's days.
- She can renew until four weeks from today, or the day before that copy's next booking, as often as she likes. An overdue loan can't be renewed.
- There are no fines. While she has something overdue she can't book or change a set, and nobody can book that copy.
- When a copy is withdrawn or lost, its bookings move to another copy if one is free for the days that they have left. The rest wait, and move when a copy is added or put back, earliest booked first.
- She can't begin a project for the same work and language as one of hers that's still sealed.
- Her account lists what was handed to her, and not what she only booked. Before and after go by the order in which things were recorded, and the lines on each side by their dates. It includes her loans for other projects, if the volume has an earlier translation of the work or is among the account's corrections.
- Her account has a section of corrections, unless there are none. They're in the order in which they were made, each with its date and its librarian, and marked if she made it herself. "After" goes by the order in which things were recorded, and a correction after the lifting counts too. It lists only these:
  - A change to her work's title, author or language after she began the project, with the old words and the new.
  - A translation of her work into her language that was added to, or taken off, a volume that she has been handed for any project. It has to have come after she began this project or was first handed that volume, whichever was earlier. Changing a part's work, language or form counts, if the part starts or stops being such a translation. So does removing a part and entering it afresh.
- What one save changed is one row of that section, and a volume there has today's title.
- If a volume in that section lists no such translation today, the account's summary also counts her loans of it before the lifting, or so far, and points to the section.
- Dates come from the server's clock, and a wrong one stays. They're printed in the server's present time zone, and a seal's time is followed by the offset from UTC that applied there at that moment.
- A work is refused if another has the same words in its title and its author's name, whatever their case, accents and punctuation. Another spelling, such as Tolstoi for Tolstoy, makes another work, and a seal on one misses the other.
- An entry is refused if it calls a translation the original, or is a translation or a facing-page edition that lists none.
- A search can have up to 500 characters.
- The sample holdings can only be loaded into an empty catalog.
