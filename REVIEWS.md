# Reviews

## January 9, 2027, of 498a5ea

### Bugs
**1. A work can be entered twice if the two differ only by punctuation inside a word, and the seal then misses its translations.**
- Input: with the sample holdings, a librarian adds the Russian work `Smert' Ivana Il'icha` by `Tolstoy, Lev`, and a volume (0025) with its English translation. She then adds `Smert Ivana Ilicha` by `Tolstoy, Lev`. Ann begins a project on that second entry, into English. The desk lends her 0025-A.
- Right answer: the second entry is refused with "That work is already in the catalog." NOTES.md says that a work with the same words is refused "whatever their case, accents and punctuation", and these two differ only by apostrophes.
- What it did: it accepted both. 0025 isn't sealed for Ann, it's lent to her while she's drafting, and her account doesn't mark it as an earlier translation. It also accepted `Finnegans Wake` beside `Finnegan's Wake`, and the author `Eliot, TS` beside `Eliot, T. S.`, though it refused `Eliot, T.S.`.

**2. A booking reads "Booked, but no copy" while its copy is on the shelf.**
- Input: the start of the ticket's case 5. Ann books 0001-A for March 8–14, and is lent 0001-B until March 7. On March 8 she still has 0001-B.
- Right answer: a status that doesn't say that there's no copy, and 0 in the desk's figure. NOTES.md gives that status to a booking whose copy is late, with no other free. Hers is in, and waits only for her to bring back 0001-B.
- What it did: the desk and her screen show the booking of 0001-A as "Booked, but no copy", and the figure is 1, while the server lists 0001-A as on the shelf. So she's told that the library has no copy for her, and not that she has to return the other. Refusing the handover is right.

### For the owner to decide
Each of these was seen. None breaks a written rule, but each could hurt someone.
- **A loan that's put in her name by mistake stays on her account for good.** The mail asks her to tell a librarian, who can only take it back. Di, who translates into German, was lent 0003-A, and it was taken back at once. She then began Madame Bovary into English, and that account shows "1 loan of an earlier English translation". Should a librarian be able to mark a loan as a mistake?
- **"Lend a copy" can't tell two of her projects apart if they share a name and a language.** Ann's "Flaubert" for Madame Bovary and her "Flaubert" for Un cœur simple are both offered as "Ann (ann@example.com): Flaubert, into English". A wrong guess puts the loan on the other project's account.
- **A librarian can change which translation an account names, with no correction listed.** After Ann was lent 0003-A, its title and translator were typed over. Her account then said "Another book" and "Earlier translation by Nora Quill", where she had had Edith Marlowe's.
- **Another spelling makes another work,** as NOTES.md says. `Tolstoi` was accepted beside `Tolstoy` with no warning. Nothing merges two works or moves a project to the other, so the harm is that of bug 1.
- **Anyone who joins can hold a volume for two years.** Eight bookings in a row took the only copy of 0021 for 672 days. Disabling an account leaves its bookings in place, and the desk still handed one over to a disabled translator, though it won't lend her a copy.
- **A request that's left in line replaces a set that she books later.** Ann asked for March 8–14, and then booked April 29–May 12 by hand. When Bo canceled, the line gave up her April weeks and booked March, with her seal still on.
- **A wrong clock does lasting harm.** With the clock 25 days ahead for one call, a request lapsed and lost its place, and a seal was dated March 26. That account was then issued on March 1, before its own seal date.
- **A librarian who translates gets the note on a volume that's sealed for her,** from "Correct the entry". The volume's own screen hides it.
- **The desk won't lend a copy that's booked, though another is free for that booking.** This is the open question in NOTES.md. With Bo's booking on 0001-A and 0001-B in, lending 0001-A to Cy was refused.

### What was tried, and held
- The built server, with a stand-in mail relay: a visitor and a stranger on her project and the desk's calls, twelve loans and bookings racing for one copy, a loan sent again before and after a kill, and odd shelfmarks. One address that the relay refused or deferred didn't hold up anyone else's mail.
- The page, in scenes: a double click on "Hand over", dates in the years 1 and 9999, a typed last day kept overnight, two librarians correcting one entry, and the line replacing a set while its planner was open.
- Size: 2,000 more works, 6,000 more volumes, 60 translators, 1,800 loans out and 600 requests in line. A loan or a return took under 20 ms, no query that was timed took over 0.25 s, and a restart kept all of those loans and requests. In Chromium, an account of 331 lines had them all, and the slowest screen was a chapter of 1,000 works, at 4.3 s.
- Not tried: upgrading older data, restoring a backup, and a crash just as the relay takes a mail.

## January 9, 2027, of 110e6d7
The code is the same as in the review above, so its two bugs stand. This one looked elsewhere.

### Bugs
**1. An open "Correct a work" form turns into the form for another work when someone adds a work to that chapter.**
- Input: with the sample holdings, Ann begins a project on Les Fleurs du mal. A librarian opens the French chapter and presses "Correct" beside Madame Bovary. Meanwhile, from another session, a librarian adds the French work `Le Père Goriot` by `Balzac, Honoré de`. The first then types the title `Madame Bovary: mœurs de province`, and saves.
- Right answer: the form stays on Madame Bovary, which nobody else has touched, and the save retitles that work. Les Fleurs du mal and Ann's account stay as they were.
- What it did: the form stayed open, but its fields became those of Les Fleurs du mal, with no notice. The save retitled Baudelaire's work and left Flaubert's alone. Ann's account then read "Madame Bovary: mœurs de province (Baudelaire, Charles)", and listed the correction, which can never be removed.
- If she has already typed something, the form still changes works, and her typing is thrown out. There's a notice then, which quotes it but doesn't say that the work has changed. That was seen in Chromium too, on the built server.

### For the owner to decide
Each of these was seen.
- **While her seal is on, her project's screen doesn't say that her set has lost a copy.** Ann booked 0003, 0004 and 0006 for March 8–28, and the only copy of 0003 was recorded as lost on March 1. On March 8 her screen still said "3 volumes are booked", each "Held under seal". She had no mail, and the desk's "Booked, but no copy" was 0. That status appeared only once she had lifted the seal, which can't be undone. An overdue copy did the same. NOTES.md gives the status with no exception for a seal, and most sets are booked under one. Should it show both?
- **A recall is easy to miss.** Ann had 0003-A out for Inferno, and began Madame Bovary into English. The new project's screen said "3 volumes are held back" and "Nothing is out or booked", and she had no mail. "Now sealed: return unread" was on the Inferno project's screen. When the loan was also overdue, that said only "2 days overdue", and the desk's "Out, but now sealed" was 0. Nothing then warns her off reading it.
- **A later booking can take the spare copy from an earlier one whose own copy is already overdue.** On March 1, Bo booked 0001-A for March 10–20. It was due back on March 3, and wasn't returned. On March 9, Cy booked 0001-B from March 10. On March 10, Cy's was ready and Bo had no copy. That follows NOTES.md, since a booking moves only once its days have begun.
- **Nobody can correct a person's name,** which is printed on her account. No screen changes it, and inviting her again is refused. The first librarian is "Head librarian" for good, on each correction that she makes.

### What was tried, and held
- Upgrading the data of a54f550 and of c3ec61a, each after a kill. Loans, seals and accounts were the same afterwards, and the line and the desk's loans worked. Each older release then refused to start, as README.md says. So did this one on a log that was cut short, a folder in use, an empty one with DATA_THERE, or a misspelled TZ.
- Mail: titles with line breaks, control characters or 200 emoji, and a relay that was down or refusing for 30 hours, after which the mail came once, within ten minutes. A kill just as the relay took a mail sent it twice, as README.md says, with the same message id.
- In Chromium: an account printed on three A4 pages from dark mode, a phone's width, a browser in another time zone, double clicks on buttons that can't be undone, adding and removing parts, a session that ends under an open form, and a librarian demoted with the desk open. In scenes: a desk and an account left open overnight, and changing a set that's partly collected.
- Two small things: "Correct a work" opens in the window's top left corner. With 2,000 works, typing in an entry of 100 parts took about 0.2 s a key, and with 300 parts about 0.9 s.
- Not tried: restoring a backup, since `stet deploy backup` couldn't write out/backup with this toolchain.
