# Notes

## Open questions
- **Is a seal hers, or her project's?** The brief gives a translator one project. Here she may have several, and a seal follows *her*: a volume that one project seals can't be borrowed for another.
- **What if she already has the volume when it becomes sealed,** because she begins a project or the librarian finds a translation in it? Neither is refused. She and the desk are told that it should come back, it can't be renewed, and her account says that she had it.
- **May a librarian correct an entry so that it's no longer sealed?** She may, since the catalog has to be true. Seals and accounts go by the catalog as it is today, though no date changes. So taking a translation off an entry lets it be handed to her while she drafts, and her account then says that she had none. Retitling a work changes the accounts that name it too. Nothing shows who changed an entry. The alternative is to keep each entry's history, and print any change that touches her account.
- **Can a librarian who translates be trusted with her own seal?** She is today. She can edit the entry of a volume that's sealed for her, which also shows her its note, and then hand it to herself. The alternative is to need another librarian for that, which a center with only one couldn't meet.
- **Who gets a copy that a cancellation or a return frees?** Whoever books it first, even if an earlier booking is waiting because its own copy is withdrawn or overdue. The waiting one gets it only if it's still free on the day. The alternative is to move that booking at once, so that one translator's cancellation would change another's loan.
- **May others see that a copy is taken?** They have to, to plan around it. They see the days, and never who has it or what for. They could still guess that *someone* is at work on a book.
- **What if the server's clock or time zone is wrong?** Dates come from the clock and are never rewritten, so a wrong one stays, though each loan is still on the right side of the seal. They're printed in the server's present time zone, which the account doesn't name, so changing TZ changes how a seal's date reads.
- **Who may join?** Anyone with an email address, as a translator. To make it by invitation only, change share/joining.stet. Until then, a name proves nothing: two people may have the same one, the desk and the account show only the name, and she could borrow a translation under a second address.
- **How much may one person do?** Only her 40 open loans are limited. She can begin projects, and book and cancel, without end, and all of it is kept. With 3,000 of each, which a script made in 17 seconds, her project's screen took 3 seconds of the server's time. The alternative is a daily quota, or joining by invitation.

## Rules that always hold
### Who may see and do what
- A **visitor** sees only the sign-in form.
- A **translator** reads the catalog, begins projects, books volumes for them, cancels and renews her own loans, lifts her own seals, and prints her own accounts.
- A **librarian** also keeps the catalog, sees every project, records handovers and returns, and can cancel or renew anyone's loan. A librarian who translates isn't handed a volume that's sealed for her either.
- A librarian can invite and disable translators, and a **head librarian** also gives out roles.
- Only she and the librarians see her project and her loans. To anyone else they don't exist.

### The seal
- A volume is sealed for her if any part of it translates her work into her language, and she hasn't lifted that project's seal.
- A sealed volume is never handed to her.
- Nobody but she can lift her seal, not even a librarian.
- The seal is dated at the moment that she lifts it. That date is never changed, and the seal is never put back. What she had been handed by then is recorded with it, and never changed either.
- A project is never removed, and never changes its owner, work, language or starting date.

### Lending
- No copy is promised to two people for the same day.
- A copy that's out isn't handed to anyone else until it's back.
- A set is booked whole, or not at all. If it's refused, everything stays as it was, including the set that it would have replaced.
- Nobody books in someone else's name.
- Only a librarian records a handover or a return. Each is dated when it's recorded, and is never changed or removed.
- Only a librarian changes the catalog. No work, volume or copy is ever removed from it, so an old loan always has its volume.

## Other rules
- A booking is for up to 12 weeks, includes its first and last days, and can be made up to two years ahead. She can have 40 volumes out or booked, and one copy of a volume at a time. So a renewal stops short of her own next booking of it, and that isn't handed over until the first copy is back.
- A booking gets the first copy, by letter, that's free for all of its days.
- A sealed volume can be booked only in a comparison set, and its librarian's note is hidden from her. A translation into another language isn't sealed.
- A project has one set waiting at a time. Booking another replaces what she hasn't collected. She can also cancel one volume of it.
- A booking can be collected up to three days early if a copy is free, and until its last day, after which it has lapsed. If its copy is late, the desk offers another that's free.
- The desk records the copies that were ticked, or else none. A row that leaves its tray, as when it's canceled, loses its tick.
- An early return frees the rest of a loan's days.
- She can renew until four weeks from today, or the day before that copy's next booking, as often as she likes. An overdue loan can't be renewed.
- There are no fines. While she has something overdue she can't book or change a set, and nobody can book that copy.
- When a copy is withdrawn or lost, its bookings move to another copy if one is free for the days that they have left. The rest wait, and move when a copy is added or put back, earliest booked first.
- She can't begin a project for the same work and language as one of hers that's still sealed.
- Her account lists what was handed to her, and not what she only booked. Before and after go by the order in which things were recorded, and the lines on each side by their dates. It includes any earlier translation of the work that she borrowed for another project.
- A work is refused if another has the same words in its title and its author's name, whatever their case, accents and punctuation. Another spelling, such as Tolstoi for Tolstoy, makes another work, and a seal on one misses the other.
- An entry is refused if it calls a translation the original, or is a translation or a facing-page edition that lists none.
- A search can have up to 500 characters.
- The sample holdings can only be loaded into an empty catalog.
