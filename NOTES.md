# Notes

## Open questions
- **Is a seal hers, or her project's?** The brief gives a translator one project. Here she may have several, and a seal follows *her*: a volume that one project seals can't be borrowed for another.
- **What if she already has the volume when it becomes sealed,** because she begins a project or the librarian finds a translation in it? Neither is refused. She and the desk are told that it should come back, it can't be renewed, and her account says that she had it.
- **May others see that a copy is taken?** They have to, to plan around it. They see the days, and never who has it or what for. They could still guess that *someone* is at work on a book.
- **Who may join?** Anyone with an email address, as a translator. To make it by invitation only, change share/joining.stet.

## Rules that always hold
### Who may see and do what
- A **visitor** sees only the sign-in form.
- A **translator** reads the catalog, begins projects, books volumes for them, cancels and renews her own loans, lifts her own seals, and prints her own accounts.
- A **librarian** also keeps the catalog, sees every project, records handovers and returns, and can cancel a booking. A librarian who translates is under her seal like anyone else.
- A **head librarian** also gives out roles.
- Only she and the librarians see her project and her loans. To anyone else they don't exist.

### The seal
- A volume is sealed for her if any part of it translates her work into her language, and she hasn't lifted that project's seal.
- A sealed volume is never handed to her.
- Nobody but she can lift her seal, not even a librarian.
- The seal is dated at the moment that she lifts it. That date is never changed, and the seal is never put back.
- There's no way round a seal: a project is never removed, and never changes its owner, work, language or starting date.

### Lending
- No copy is promised to two people for the same day.
- A copy that's out isn't handed to anyone else until it's back.
- A set is booked whole, or not at all. If it's refused, everything stays as it was, including the set that it would have replaced.
- Nobody books in someone else's name.
- Only a librarian records a handover or a return. Each is dated when it's recorded, and is never changed or removed.
- Only a librarian changes the catalog. Nothing is ever removed from it, so an old loan always has its volume.
