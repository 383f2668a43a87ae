# Retranslator's Lending Library

This is a catalog and lending desk for a translators' center, as a web app with its own server.

Someone who is retranslating a classic often wants to avoid the earlier translations until her draft is done, and then needs them all at once. Here she names her project, and borrows source editions, commentaries and dictionaries. The earlier translations into her language stay *sealed*, even one inside an anthology. She books those as a *set* for her comparison weeks, and lifts the seal when her draft is finished. She can then print a dated *account* of what she borrowed before and after.

If no copy is free, she can wait in *line*, and is mailed when her request is booked or lapses. Librarians keep the catalog, record handovers and returns, and can lend a copy on the spot at the desk.

## Trying it
You need Stet, and Node 22.15 or later. Start the server from this folder, and leave it running:

    ADMIN_EMAIL=you@example.com ADMIN_PASSWORD=choose-one stet run --watch

It saves to the folder data/, which these steps expect to be new. You'll play the librarian in one browser and Ann in another, and both open http://127.0.0.1:8081.

1. **Load the samples.** As the librarian, enter you@example.com and choose-one, and press "Sign in". Follow "Enter volumes, or load the samples", and press "Load the sample holdings". The catalog now has chapters for French, German, Italian and Russian.
2. **Join.** In the other browser, press "Create an account". Enter ann@example.com, the name Ann and the password a-password, and press "Join". No mail is sent, so copy the code from the server's terminal, where it follows "Your code to join". Enter it under "Code", and press "Join" again.
3. **Begin a project.** Press "Begin a project". Name it Emma, choose the work "Madame Bovary (Flaubert, Gustave)" and the language English, and press "Begin and seal". The project's screen says "3 volumes are held back until you lift the seal."
4. **Borrow a source.** Under "Sources and tools", open "Madame Bovary: mœurs de province", and press "Book a copy". Ann sees it listed as "Ready to collect". As the librarian, open "Desk", and press "Hand over" in its row. Ann's screen now says "Out".
5. **Book the set.** As Ann, press "Book the set". The planner has ticked all three translations, for three weeks from today. Press "Book the set" there too. Each is now "Held under seal", and the desk doesn't offer to hand it over.
6. **Lift the seal.** Press "Lift the seal", and then "My draft is finished". The screen says "Seal lifted", with the date and time, and the three are "Ready to collect".
7. **Have the set handed over.** At the librarian's desk, tick the three rows under "To hand over", and press "Hand over 3 selected". Ann's screen says "3 volumes are out for comparison."
8. **Print the account.** As Ann, press "Account of borrowing". It lists the source edition under "Before the draft was finished", and the three translations under "After the draft was finished". Above those it says "The library’s records show no loan of an earlier English translation of this work to Ann before the seal was lifted." Press "Print".

## What's proved and what's only tested
A proof covers every input, and a test covers the cases that it tries. These two commands check both, and take about ten minutes:

    stet prove --thorough
    stet test --thorough --scripts

### The promises in SPEC.md
- **A sealed volume can't be checked out to her.** It's proved that no change hands her a volume while the catalog lists a translation in it that one of her projects seals.
- **Only she lifts her seal, and its date is never rewritten.** That's proved for every change. It's also proved that she can always lift it, and that this records just the loans that she has been handed so far.
- **No copy is promised to two people for overlapping days.** That's proved for every change, by the agreed days. A late copy may still be out when its next booking begins, and it's proved of today's calls that nobody else is handed it until it's back.
- **A set is booked whole, or refused without disturbing anything.** It's proved that booking a set gives her one booking of each volume that she chose, for her weeks. It releases what she hadn't collected of that project's set, and changes nothing else, apart from what the line does before and after. Canceling a set does just the releasing. That a refusal disturbs nothing is only tested, with races and crashes.
- **Only she and the librarians see her project.** It's proved that only they are given the right to open her project, loans, requests and saved address. A stranger who sends the id of her project, loan or request changes nothing, and is refused as if it didn't exist. That covers today's calls, which are listed by hand. But the line, the store's rules and the list of a copy's promised days read everyone's records, and any code can see whose a record is. So it's only tested that no other reply gives away her address, her project or her borrowing.
- **She can print a dated account.** It's proved that the account lists each handover that belongs in it once, on the right side of the seal, with its title and dates and whether today's catalog calls it an earlier translation. It gives the seal's saved date, and just the recorded corrections that NOTES.md says it lists. The order of its lines, their shelfmarks and translators' names, and the sentence that sums it up are only tested.

### Also proved
- Only a librarian changes the catalog, or records a handover or a return. Each correction to a work or to a volume's parts is recorded. No such record is ever rewritten, and no work, volume, copy, project or loan is removed.
- A loan is for one of her own projects. She made it herself, or was in line for it, or was handed it by a librarian on the spot. Only she or a librarian changes it, except that the line may move a booking whose copy is withdrawn or out, or replace a set that she asked it to.
- Booking a volume adds just the booking that she asked for. A loan at the desk puts just that copy out to her, until the day that was given. It lasts at most 12 weeks, the copy isn't withdrawn, and she isn't disabled, has nothing overdue and has no other copy for those days. The claim about a booking, and that a loan at the desk changes nothing else, hold once the line has been served that day.
- A booking finds no copy only if each is withdrawn, overdue, or promised for some of those days.
- Once the line has been served, no request is left in it that has lapsed, or that she could book herself, unless she's disabled. A request is booked only if no older one could be. She gets just what she asked for, once, from the earliest day that she could have had.
- A project's warning lists just the loans that she has out and that it seals. A loan counts as booked, out or over, and is called overdue, held or recalled, just when it is. A seal hides no other warning. Working out for those statuses whether the volume is sealed, and whether a copy is free, is only tested.

The proofs trust Stet's store, its sign-in and the server's clock. They say nothing of a call that panics, which saves nothing, or of records that an older release saved. They end at what the server saves and returns.

### Only tested
- The screens, the printed page and the mail are only tested. That includes that a form saves to what it was opened on, and that mail survives an outage or a crash.
- That a fair booking, loan or request is accepted is only tested, and so is the rest of the lending policy in NOTES.md. That covers the limit of 40 volumes, renewals, what a set may contain, and keeping bookings off withdrawn or overdue copies. Generated weeks at the library are played on the server and on a plain model, and the two have to agree.
- That the line is served whenever something comes free and at each midnight, and that it never just loses a request, are only tested.
- That a refused loan at the desk leaves nothing behind, and that a call which is sent twice is recorded once, are only tested.
- Reading a typed shelfmark, and deciding whether two entries are one work, are only tested.

## Limits to know before relying on it
### A seal is only as good as the catalog
- Nothing can notice a translation that a librarian didn't list.
- Another spelling makes another work, and a seal on one misses the translations under the other. Tolstoi is accepted beside Tolstoy with no warning, and so are initials for a name, another script, a subtitle, a missing "The", or "and" for "&". So is "EliotTS" beside "TSEliot", since names change places only where something parts them.
- Nothing merges two entries for one work, or moves a project to the other. A translation has to be listed under both.
- Two different works can be taken for one, since symbols, languages and dates aren't compared. "Poems 1–2" is refused beside the same author's "Poems 12", so add a word to one. Lin Yi and Li Yin are told apart, but such a pair may not be if each has more than about eight names.
- A librarian who translates can read the note on a volume that's sealed for her, through "Correct the entry".

### Some mistakes can't be undone
- A loan that's put in her name by mistake stays on her account for good, even if it's taken back at once. "Lend a copy" makes one such mistake easy, since it shows two of her projects alike if they share a name and a language.
- A librarian can type over a volume's title or a translator's name. That changes her account, and isn't listed among its corrections.
- Nobody can correct a person's name, which is printed on her account. The first librarian is called "Head librarian" for good, and a correction gives its librarian's name with no address.
- A wrong clock does lasting harm. A seal or a handover keeps the wrong date, and a request that lapses early loses its place.
- If your data is from an early release, corrections that it didn't record are on no account. For a seal that it lifted with no record of her loans, the account goes by the dates, and a tie counts as after.

### Lending isn't always fair
- Anyone with an email address can join, and there's no quota on projects or on booking and canceling. One person can hold a volume's only copy for two years with bookings in a row.
- Disabling an account leaves its bookings in place, and the desk can still hand them over. A librarian has to cancel each one.
- Booking by hand leaves her request in line. If that's for a set, the line may later replace the set that she booked, so she should cancel the request.
- A booking moves off an overdue copy only once its days have begun, so a later booking can take the spare copy first.
- She isn't mailed when a loan is overdue or recalled, or when a booking loses its copy. Only the screens say so.

### Running it
- A crash just as the mail relay takes a mail can send it twice.
- Restoring a backup has never been tried, so try it before you need it.
- It has been tried with about 2,000 works, 6,000 volumes, 60 translators, 1,800 loans and 600 requests, and no query that was timed took over a quarter of a second. But a chapter of 1,000 works took about four seconds to show. Typing in an entry of 100 parts took 0.2 seconds a key, and in one of 300 parts nearly a second.
- Anyone who is signed in can see the days for which a copy is taken, and so can tell that days which came free were taken at once. Whether a reply's timing gives anything away isn't tested.

## Putting it online
Stet's pages are experimental, and `stet doc KNOWN.pages` lists their known bugs.

For a hosting service, run `stet release --verify --target x86_64-linux-gnu` and then `stet deploy docker`, which adds a Dockerfile and out/backup. Ship everything in out/, and give it these settings. `stet doc DEPLOY BACKUPS` has the rest.
- HOST=0.0.0.0 serves other machines, and PORT is 8080 by default. HOSTS lists the names that people call it by, separated by commas, such as notes.example.com or a router's nas.lan or nas.fritz.box. The server refuses any other, apart from an address or a local name such as localhost.
- STET_BEHIND_PROXY=https says that a proxy in front of it handles TLS. With no proxy, as on a local network, set it to `none`. Passwords and cookies then travel unencrypted.
- DATA is the folder that it saves in, which has to be on a disk that lasts. After the first start, set DATA_THERE=1, so that it won't start empty if that disk is missing. Back it up with `out/backup --from FOLDER --to NEW_FOLDER`, and never with cp.
- TZ is the center's time zone, such as Europe/Berlin. Due dates, accounts and the line's midnight go by it. Without it, the server uses the machine's.
- ADMIN_EMAIL and ADMIN_PASSWORD add a head librarian. Use an address that's yours, since its mail can reset the password. If no head librarian can sign in, a new address adds another. Any of them can demote or disable the rest.
- SMTP is the mail relay's HOST:PORT, and SMTP_LOGIN is user:password@HOST if it needs a login. MAIL_FROM is the sender's address, and SITE_URL is where a mail's links lead. Mail about the line, or a loan at the desk, is kept until it can be sent.

Back up before upgrading. A new release opens older data, but an older release may refuse to start on what a newer one has saved.

## Working on it
NOTES.md has the rules, and AGENTS.md says what to watch for when you change the code. Start reading at src/seal.stet, src/rules.stet, src/access.stet and src/line.stet. Most other files in src/ export what the screens in site/src/ call, and share/ has what both sides use. src/readme.tests follows the steps under "Trying it".

The page uses the starter's look, data_table, dialog, toasts, tooltips, tabs, combobox and icons. It leaves out tree_view, since the catalog's contents are two levels of links that are always open, like a manual's. There's no part for charts, so the chart of promises and the exploded view are drawn by hand.
