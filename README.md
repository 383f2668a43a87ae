# Retranslator's Lending Library

A catalog and lending desk for a translators' center. A translator names her project and borrows source editions, commentaries and dictionaries. Earlier translations into her language stay sealed, even inside an anthology, until she says that her draft is finished. She books them as a set for her comparison weeks, and can print a dated account of what she had before and after, which owns up to any correction of the catalog that bears on it. If no copy is free she can wait in line, and is mailed when her request is booked or lapses. Librarians keep the catalog, record handovers and returns, and can lend a copy on the spot to someone who brings it to the desk.

    ADMIN_EMAIL=you@example.com ADMIN_PASSWORD=choose-one stet run --watch

Open http://127.0.0.1:8081, sign in as that head librarian, and load the sample holdings from the catalog. To be a translator, create an account in another browser. `stet run` prints the code that it would mail. It needs Node 22.15 or later.

    stet prove --thorough
    stet test --thorough --scripts

NOTES.md has the rules and the open questions. Start reading at src/seal.stet, src/rules.stet, src/access.stet and src/line.stet. Most other files in src/ export what the screens in site/src/ call, and share/ has what both sides use.

## What's proved
These hold for every change that the server can make, including any that's added later. It also checks them each time it saves.
- A volume is never handed to someone while a project of hers seals it. A project seals each volume that the catalog lists as having a translation of her work into her language.
- Only she lifts her seal. It's dated then, and that date never changes. A project is never removed, and keeps its owner, work and language.
- Lifting a seal saves a record for her account, which is never rewritten or removed. What's in it is under Lifting, below.
- No copy is booked or lent twice for the same day. This goes by the agreed days, so a late copy may still be out when its next booking begins.
- A loan is for one of her own projects. She made it herself, unless she was in line for that volume and project, or a librarian handed it over on the spot.
- Only she or a librarian changes her loan, with two exceptions for the line. A booking whose copy is withdrawn or out can move, and keeps its last day. A booking in a set can be replaced if she was in line for that project's set.
- She joins the line only in her own name and for her own projects, and a request is never edited.
- Only a librarian records a handover or a return. It's dated then, and is never rewritten or removed.
- Only a librarian changes the catalog, and no work, volume or copy leaves it.
- Each correction to a work, or to a volume's list of parts, is recorded with what it was before and after, who made it and when. No such record is made up, changed or removed.
- Which corrections came before a project was begun, or before a handover, is saved then and never changes.
- Only a librarian sets someone else's name. The email address that's saved for her is her account's.

These are about particular calls. To *serve the line* is to book the waiting requests that can be booked, and drop those that have lapsed.
- **The line.** Once it has been served (`line.serve`), no lapsed request is left in it. Nor is one that she could book herself, unless she's disabled. A request is booked only if no older one could be. When the line is served, and that it never just loses a request, are only tested.
- **What the line books** is one loan of each volume that she asked for, at her length, from the earliest first day that suits her and that she could have had. She isn't disabled, has nothing overdue and doesn't have that volume on those days. A single volume isn't sealed for her, and a set has only translations for her project. The request then leaves the line, and a set replaces what she hadn't collected of that project's set. No other loan changes.
- **A set.** If it's accepted, she has one new booking for each volume that she chose, for the weeks that she chose. What she hadn't collected of that project's set is released, and no other loan, project or entry changes. Canceling a set does just the releasing. This is proved of the steps `replace_set` and `release` in src/comparison.stet, so it leaves out what the line does before and after them.
- **One volume.** If `booking.book` accepts, it adds just the booking that she asked for. On a new day it serves the line first, and this is proved only for a day on which that has already been done.
- **Finding a copy.** For a volume, a set or the line, `booking.reserve` finds no copy only if each is withdrawn, overdue, or promised for some of those days.
- **Lending at the desk.** If `walk_up.lend` accepts, that copy is out to the project's translator, for that project and in no set, from now until the last day that was given. That's within 12 weeks, and the copy isn't withdrawn. She isn't disabled, has nothing overdue, and has no other copy of that volume for those days. If the line has already been served that day, no other loan or request changes. Reading the typed shelfmark is only tested.
- **Her account** (`statement.of_project`) lists each handover for the project once. It also lists those for her other projects, if the volume has an earlier translation or is among the account's corrections, and nothing else. Each line has its volume's title and its loan's dates, and says whether it was lost, for another project, an earlier translation or of a corrected volume. Titles and translations go by today's catalog.
- **Before and after.** Her account gives the seal's saved date. A loan is before the seal just if it had been handed over when she lifted it, whatever the clock said. A seal that an earlier release lifted has no record of that, so its account goes by the dates, and a tie counts as after.
- **Her account's corrections** are just the recorded ones that NOTES.md says it lists, once each and in the order in which they were made. Each has its date, its librarian's name and whether she made it herself. It has the work before and after, or else the volume and the translations that were taken off and added. Typing over a volume's title or a translator's name changes her account and isn't listed. If two parts of a volume share an id, which of them is named is only tested.
- **Lifting.** `projects.lift_seal` accepts just when the project is hers and still sealed, and changes no other project. It records just the loans that she has been handed so far.
- **What she should return unread** (`loans.recalled_by`). A project's list has just the loans that she has out, for any project, whose volume it seals. Their titles and shelfmarks are only tested.
- **A loan's statuses** (`loans.statuses_of`). A loan that's out is recalled just if it's sealed for her, and overdue just if its last day has passed, so it can be both. A booking that hasn't lapsed is held just if it's sealed, and is then never called ready. A seal makes no difference to whether it says that it has no copy, or waits for her other one. It never says that it has no copy if one was found that she could be handed, now or once hers is back. Finding that copy, and passing in whether the volume is sealed, are only tested.
- **A copy that's out** isn't handed to anyone else. That's proved of every change that saves loans by `save_loan`, as they all do today, and the store checks it on every change.
- **Strangers.** If a translator makes a call with the id of someone else's project, loan or request, nothing changes, and she gets the same refusal as if it didn't exist. That covers the calls that src/privacy.stet lists, which today are all that let her pass such an id.
- **Looking inside.** Only she or a librarian can open her project, loan, request or saved address (`reader_for`). The compiler checks that the only other ways in are the rules, the loans' index, the line, which returns only ids and can't refuse, and `holds_on`, which gives just a loan's id, copy and days, and whether it's out. The code can still see whose each one is, and everyone's account. So only tests keep a reply from saying who has a copy or is in line, or giving away an address.

Where the proofs stop:
- The limit of 40 volumes is only tested, and so is that a booking or its handover never gets a withdrawn copy, or a booking an overdue one. That goes for every call above.
- They trust Stet's store and its sign-in, and their dates come from the server's clock.
- They say nothing of a call that panics, which saves nothing.
- The first list is about changes. Nothing checks the rows that an upgrade converts or another release saved.
- They end at what the server saves and returns, so they don't cover the screens, the paper or the mail.

## What's only tested
- That a fair booking, loan or request is accepted, and the lending policy: lengths, limits, renewals, overdue copies, one copy at a time, which requests may join the line, and moving bookings off a withdrawn or overdue copy. src/weeks.tests plays generated weeks, in which people have several projects, wait in line, borrow at the desk and are disabled, and entries are corrected. The server has to accept just what the plain model in src/model.tests does, and show the same loans, statuses, recalls, line, seals, accounts and corrections.
- That the line is served by each change that could free something, at each midnight, and before anyone books or is lent a copy on a new day.
- That a move keeps all the days that a booking has left, and that serving the line removes a request only by booking it or when it has lapsed. The server also checks those two as it saves, except in a change that she or a librarian makes, such as a return.
- That a change other than `walk_up.lend` can't make a loan that's out at once but begins on another day, or is in a set. The server checks that on every change.
- That she, and nobody else, is mailed about a request or a loan at the desk, also after an outage or a crash. A crash just as the relay takes a mail can send it twice. What a request is waiting for, and whom a return was booked for, are only tested too.
- That a refused set, or a refused loan at the desk, disturbs nothing, and that a loan which is sent again is recorded once. That rests on each mutation being one transaction, and is tested with races, crashes and those weeks.
- That the printed account never changes its work or its earlier translations without listing a correction. src/corrections.tests compares it before and after each of a generated run of them.
- That a form saves only to the thing that it was opened on. src/forms.tests leaves each form that it lists open through a generated run of other changes.
- That her screen and the desk show and count each of a loan's warnings, and that the question before lifting names what her set has no copy of.
- That her address is saved, and shown with her name.
- That no other reply tells an outsider her address, that she has a project, what she's translating, who has a copy or a set, that she's in line, or that a seal was lifted. How long a reply takes isn't tested, and anyone can see that days which came free were taken at once.
- That a set has only translations of her work, and that the desk records the loans and copies that it was given.
- The order of her account's lines, their shelfmarks and translators' names, the sentence that sums it up, the seal's offset from UTC, and all else that the screens show.

A seal is only as good as the catalog. Nothing can notice a translation that a librarian didn't list, or listed under a second entry for the same work. **Corrections made before the first release that recorded them aren't known,** so no account lists them.

## When two entries are one work
A work is refused if another has the same title and author, whatever their spaces, punctuation, case and accents, and the order of the author's names. That's only tested, and it has limits:
- **Another spelling is another work,** and a seal on one misses the other. So Tolstoi is accepted beside Tolstoy, and so are initials for a name, another script, a subtitle, a missing "The", or "and" for "&".
- Names change places only where a space or punctuation parts them. "EliotTS" and "TSEliot" are two authors, though each is the same as "Eliot, T. S.".
- Symbols count as punctuation, and the language and date aren't compared. "Poems 1–2" is refused beside the same author's "Poems 12", so add a word to one.
- Two authors with just the same letters in another order are told apart, as Lin Yi and Li Yin are. If they have more than about eight names each, they may be taken for one.
- Entries that were already saved aren't compared or merged. If two are one work, both stay, and a translation has to be listed under each to be sealed for both.

## Stet's parts
The page uses the starter's look, data_table, dialog, toasts, tooltips, tabs, combobox and icons. It leaves out tree_view, since the catalog's contents are two levels of links that are always open, like a manual's. There's no part for charts, so the chart of promises and the exploded view are drawn by hand.

## Putting it online
Stet's pages are experimental, and `stet doc KNOWN.pages` lists their known bugs.

For a hosting service, run `stet release --verify --target x86_64-linux-gnu` and then `stet deploy docker`, which adds a Dockerfile and out/backup. Ship everything in out/, and give it these settings. `stet doc DEPLOY BACKUPS` has the rest.
- HOST=0.0.0.0 serves other machines, and PORT is 8080 by default. HOSTS lists the names that people call it by, separated by commas, such as notes.example.com or a router's nas.lan or nas.fritz.box. The server refuses any other, apart from an address or a local name such as localhost.
- STET_BEHIND_PROXY=https says that a proxy in front of it handles TLS. With no proxy, as on a local network, set it to `none`. Passwords and cookies then travel unencrypted.
- DATA is the folder that it saves in, which has to be on a disk that lasts. After the first start, set DATA_THERE=1, so that it won't start empty if that disk is missing. Back it up with `out/backup --from FOLDER --to NEW_FOLDER`, and never with cp.
- TZ is the center's time zone, such as Europe/Berlin. Due dates, accounts and the line's midnight go by it. Without it, the server uses the machine's.
- ADMIN_EMAIL and ADMIN_PASSWORD add a head librarian. Use an address that's yours, since its mail can reset the password. If no head librarian can sign in, a new address adds another. Any of them can demote or disable the rest.
- SMTP is the mail relay's HOST:PORT, and SMTP_LOGIN is user:password@HOST if it needs a login. MAIL_FROM is the sender's address, and SITE_URL is where a mail's links lead. Mail about the line, or a loan at the desk, is kept until it can be sent.

Back up before upgrading. This release opens older data, with an empty line, but an earlier release won't start on what this one has saved.
