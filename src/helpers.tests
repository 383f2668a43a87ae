// What the scenes share. A helper that only one file needs stays in that file.
import calls { Edit, Seen }
import test_tabs { BrowserTab }
import time { Date }
import server/members
import server/saved_state
import server/scenarios {
  Checkpoint, Reply, TestClient, anonymous, as_user, becomes_true, checkpoint, last_as_reply,
}
import ../share/days { Days, days_from }
import ../share/joining { anyone_may_join }
import ../share/languages { Language }
import ../share/loan_status { Status, phase_of }
import ./account
import ./booking
import ./cataloging { Entry, PartEntry }
import ./comparison { BookedSet, Weeks }
import ./desk { Handover }
import ./holdings { Name, Title, Work }
import ./loans
import ./main
import ./people
import ./projects
import ./requests { DayCount, ListedRequest }
import ./reset
import ./roles { Role }
import ./samples
import ./state { Author, State, database }
import ./walk_up
import ./works

// ## Starting the server

// Starts the server and runs a scene.
pub fn play(scene: fn()) { play_with([], scene) }

const admin_settings: [Str] = ["ADMIN_EMAIL=admin@example.com", "ADMIN_PASSWORD=a-password"]

pub fn play_with(more_settings: [Str], scene: fn()) {
  mail_settings: [Str] = [
    "SMTP={scenarios.mail_relay_address("smtp")}",
    "MAIL_FROM=app@example.com",
    "SITE_URL=https://app.example",
  ]

  scenarios.run(main.main, settings: admin_settings + mail_settings + more_settings, scene)
}

// Starts the server on rows that no call would save today. `save` adds them in the admin's name.
pub fn play_on_older_data(save: concurrent fn(edit State, Author), scene: fn()) {
  scenarios.run(() => {
    save_as_admin(save) catch e { panic("couldn't save the older data: {e}") }
    main.main()
  }, settings: admin_settings, scene)
}

fn save_as_admin(save: concurrent fn(edit State, Author)) {
  with saved_state.Store = database.open(state.store_options) {
    members.add_admin_from_env_with(
      "ADMIN_EMAIL",
      "ADMIN_PASSWORD",
      database,
      Role.admin.rank(),
      (draft, admin) => save(edit draft.state, Author {
        user_id: admin.id,
        is_librarian: true,
        now: draft.tx.now,
      }),
    )
  }
}

// ## Accounts

// `Server.FILE.NAME(…)` makes the call that the page would. A client's `send` sends it and returns
// the result, or fails as it would on the page. `post_call` returns the whole reply.
pub fn joined(name: Str) -> TestClient {
  if not anyone_may_join { return invited(name).0 }
  joined_as(name, name)
}

// Her address begins with `name`, and the library knows her as `full_name`.
pub fn joined_as(name: Str, full_name: Str) -> TestClient {
  since = checkpoint()
  _ = post_join(name, none, full_name)
  as_user(name).with_login(post_join(name, mailed_code(name, since), full_name))
}

pub fn post_join(name: Str, code: Text?, full_name: Str = "Someone") -> Reply {
  anonymous().post_call(Server.account.join(full_name, "{name}@example.com", "a-password", code))
}

// Returns the code in the newest mail to them, which starts with that or with a link that ends in
// it.
pub fn mailed_code(name: Str, since: Checkpoint) -> Text {
  to_them: Text = "MAIL {name.lower_ascii()}@example.com"
  expect becomes_true(20s, () => not since.outgoing_calls(to_them).is_empty())
  line = copy last_as_reply(since.outgoing_calls(to_them)).body.lines()[0]
  Text(line.cut('#').1 else line)
}

// The settings in `play` add an admin, who is `signed_in("admin")`.
pub fn signed_in(name: Str) -> TestClient {
  signing_in = Server.account.sign_in("{name}@example.com", "a-password")
  as_user(name).with_login(anonymous().post_call(signing_in))
}

// Returns someone whom the admin has invited, and their account's id.
pub fn invited(name: Str, role: Role = :member) -> (TestClient, Text) {
  (admin, since) = (signed_in("admin"), checkpoint())
  admin.send(Server.people.invite(name, "{name}@example.com", role))
  anonymous().send(Server.reset.set_password(mailed_code(name, since), "a-password"))
  (signed_in(name), id_of(admin, name))
}

pub fn id_of(staff: TestClient, name: Str) -> Text {
  everyone = staff.send(Server.people.list())
  copy (everyone.first_where(it => it.email == "{name}@example.com") else panic("not listed")).id
}

pub fn join_by_form(tab: BrowserTab, name: Str) {
  if not anyone_may_join {
    _ = invited(name)
    return sign_in_by_form(tab, name, "a-password")
  }

  tab.click("Create an account")
  tab.type("Email", "{name}@example.com")
  tab.type("Name", name)
  tab.type("Password", "a-password")
  since = checkpoint()
  tab.click("Join")
  tab.type("Code", mailed_code(name, since))
  tab.click("Join")
}

pub fn sign_in_by_form(tab: BrowserTab, name: Str, password: Str) {
  tab.type("Email", "{name}@example.com")
  tab.type("Password", password)
  tab.click("Sign in")
}

// ## The catalog

// Loads the samples, and returns the head librarian.
pub fn stocked() -> TestClient {
  librarian = signed_in("admin")
  librarian.send(Server.samples.load())
  librarian
}

// These are volume numbers. The source text, the new version and the Trésor have two copies. The
// anthology's second part is Alec Tennant's chapter of Madame Bovary.
pub const source_text = 1
pub const commentary = 2
pub const manners = 3
pub const new_version = 4
pub const anthology = 6
pub const tresor = 10

// The volumes that have Madame Bovary in English.
pub const all_three: List<Int> = [manners, new_version, anthology]

// A work in English, which isn't in the catalog until it's added.
pub fn work_by(author: Name, title: Title) -> Work { Work { author, title, language: :english } }

pub fn work_id(reader: TestClient, title: Str) -> Text {
  listed = reader.send(Server.works.list())
  copy (listed.first_where(it => it.work.title == title) else panic("no such work")).id
}

pub fn correct_work(librarian: TestClient, id: Str, correct: fn(edit Work)) {
  listed = librarian.send(Server.works.list()).first_where(it => it.id == id)
  work = listed?.work else panic("no such work")
  var corrected = copy work
  correct(edit corrected)
  _ = librarian.send(Server.works.update(id, Edit.of(work, corrected)))
}

pub fn correct_entry(librarian: TestClient, volume_number: Int, correct: fn(edit Entry)) {
  entry = librarian.send(Server.cataloging.entry(volume_number))
  var corrected = copy entry
  correct(edit corrected)
  _ = librarian.send(Server.cataloging.update(volume_number, Edit.of(entry, corrected)))
}

// Has the librarian take the chapter of Madame Bovary off the anthology's entry.
pub fn take_chapter_off(librarian: TestClient) {
  correct_entry(librarian, anthology, entry => { _ = entry.parts.remove(1) })
}

// Has the librarian find an English Madame Bovary at the back of a volume.
pub fn find_translation_in(librarian: TestClient, volume_number: Int) {
  bovary = work_id(librarian, "Madame Bovary")
  correct_entry(librarian, volume_number, entry => {
    entry.parts.push(PartEntry { id: 99, work_id: bovary, form: :translation, language: :english })
  })
}

// ## Translators and their projects

// Someone who has a project.
pub data Translator { client: TestClient, project_id: Text }

// Begins a project on one of the sample works, and returns its id.
pub fn begun(translator: TestClient, title: Str, language: Language = :english) -> Text {
  translator.send(Server.projects.begin("My {title}", work_id(translator, title), language))
}

pub fn translator(name: Str, title: Str = "Madame Bovary") -> Translator {
  client = joined(name)
  Translator { project_id: begun(client, title), client }
}

// Ann, Bo and Cy translate Madame Bovary into English, and Di into German.
pub data Cast {
  librarian: TestClient,
  ann: Translator,
  bo: Translator,
  cy: Translator,
  di: Translator,
}

pub fn cast() -> Cast {
  (librarian, client) = (stocked(), joined("di"))
  di = Translator { project_id: begun(client, "Madame Bovary", :german), client }
  Cast { librarian, ann: translator("ann"), bo: translator("bo"), cy: translator("cy"), di }
}

// ## Booking

// A scene begins on March 1, so `march(1)` is its first day, and `march(32)` is April 1.
pub fn march(day: Int) -> Date {
  Date.of(2027, 3, 1)?.plus_days(day - 1) else panic("no such day")
}

pub fn Translator.book(self, volume_number: Int, first: Int, last: Int) -> Text {
  @client.send(Server.booking.book(volume_number, @project_id, march(first), march(last)))
}

pub fn book_set(who: Translator, first: Int, weeks: Weeks = 2, volumes: List<Int> = all_three) {
  seen = Seen.of(booked_set_of(who))
  who.client.send(Server.comparison.book(who.project_id, seen, volumes, march(first), weeks))
}

pub fn booked_set_of(who: Translator) -> BookedSet? {
  who.client.send(Server.comparison.plan(who.project_id)).booked
}

// `earliest` and `latest` are days of March.
pub fn ask(
  who: Translator,
  volume_number: Int,
  day_count: DayCount,
  earliest: Int,
  latest: Int,
) -> ignorable Days? {
  who.client.send(
    Server.requests.ask_for_volume(
      who.project_id,
      volume_number,
      day_count,
      march(earliest),
      march(latest),
    )
  )
}

pub fn ask_set(
  who: Translator,
  volumes: List<Int>,
  weeks: Weeks,
  earliest: Int,
  latest: Int,
) -> ignorable Days? {
  who.client.send(
    Server.requests.ask_for_set(who.project_id, volumes, weeks, march(earliest), march(latest))
  )
}

// ## At the desk

pub fn hand(librarian: TestClient, loan_id: Str, copy_index: Int = 0) {
  librarian.send(Server.desk.hand_over([Handover { loan_id, copy_index }]))
}

pub fn take_back(librarian: TestClient, id: Str) { _ = librarian.send(Server.desk.take_back([id])) }

// Returns the loan's id.
pub fn lend_at_desk(librarian: TestClient, typed: Str, who: Translator, last: Int = 28) -> Text {
  librarian.send(Server.walk_up.lend(typed, who.project_id, march(last))).loan_id
}

// She books a volume from March 1, and is handed it. This returns the loan's id.
pub fn book_and_collect(
  librarian: TestClient,
  who: Translator,
  volume_number: Int,
  last: Int,
  copy_index: Int = 0,
) -> Text {
  id = who.book(volume_number, 1, last)
  hand(librarian, id, copy_index)
  id
}

// She books a volume for today, is handed it, and brings it back. This returns the loan's id.
pub fn borrow_and_return(
  librarian: TestClient,
  who: Translator,
  volume_number: Int,
) -> ignorable Text {
  today = who.client.send(Server.booking.availability(volume_number)).today
  id = who.client.send(Server.booking.book(volume_number, who.project_id, today, today))
  hand(librarian, id)
  take_back(librarian, id)
  id
}

// ## Reading back

// The days that a volume is promised for, as the copy and two days of March.
pub fn promised(reader: TestClient, volume_number: Int) -> List<(Int, Int, Int)> {
  reader.send(Server.booking.availability(volume_number)).shelf.promises.map(it => {
    (it.copy_index, days_from(march(0), it.days.first), days_from(march(0), it.days.last))
  })
}

pub fn statuses(reader: TestClient, project_id: Str) -> List<Status> {
  reader.send(Server.loans.of_project(project_id)).loans.flat_map(it => it.statuses)
}

// What she has yet to collect, as the volume and two days of March.
pub fn bookings(who: Translator) -> List<(Int, Int, Int)> {
  who.client.send(Server.loans.of_project(who.project_id)).loans
    .filter(it => phase_of(it.statuses) is :booked)
    .map(
      it => (
        it.volume_number,
        days_from(march(0), it.days.first),
        days_from(march(0), it.days.last),
      )
    )
}

pub fn requests_of(who: Translator) -> List<ListedRequest> {
  who.client.send(Server.requests.of_project(who.project_id))
}

// The whole line, as each translator's name and the volumes that she asked for.
pub fn whole_line(librarian: TestClient) -> List<(Text, List<Int>)> {
  librarian.send(Server.requests.everyones())
    .map(it => (Text(it.translator.cut(' ').0), it.volume_numbers))
}

// The text of each mail that has reached her, without its link.
pub fn mail_to(name: Str, since: Checkpoint) -> List<Text> {
  since.outgoing_calls("MAIL {name}@example.com")
    .map(call => Text(last_as_reply([call]).body.replace("\r\n", "\n").cut_text("\n\nhttps:").0))
}
