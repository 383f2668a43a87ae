// Plays generated weeks at the library, on the server and on the plain model in model.tests. The
// server has to accept just what the model does, and show the same things after each step.
import calls { Seen }
import time { Date }
import server/scenarios { Checkpoint, TestClient, checkpoint, kill, start, wait }
import ../share/days { Days }
import ../share/languages { Language }
import ../share/loan_status { Status, phase_of }
import ./booking
import ./catalog
import ./cataloging { PartEntry }
import ./comparison
import ./copies
import ./desk
import ./helpers {
  Translator, ask, ask_set, begun, book_set, booked_set_of, correct_entry, correct_work, hand,
  id_of, joined, lend_at_desk, mail_to, march, play, signed_in, stocked, take_back, translator,
  work_id,
}
import ./loans { ListedLoan }
import ./model {
  Action, Model, ModelCorrection, ModelLoan, ModelMail, ModelProject, ModelRequest, ModelVolume,
  Subject, by_hand,
}
import ./people
import ./projects
import ./renewal
import ./requests { ListedRequest }
import ./statement

// ## The steps

type Small = Int where 0 <= it <= 5

// A step picks a person, a project, a volume or a loan by a Small, and counts its days from today.
type Step =
  | begin(who: Small, subject: Subject)
  | lift(project: Small)
  | book(project: Small, volume: Small, start: Small, length: Small)
  | borrow(project: Small, volume: Small, length: Small)  // books it and collects it at once
  | book_set(project: Small, choice: Small, start: Small)
  | cancel_set(project: Small)
  | cancel(loan: Small)
  | hand_over(loan: Small, copy_index: Small)
  | lend(project: Small, volume: Small, copy_index: Small, length: Small)
  | renew(loan: Small, days: Small)
  | take_back(loan: Small)
  | lose(loan: Small)
  | withdraw(volume: Small, copy_index: Small)
  | restore(volume: Small)
  | add_copy(volume: Small)
  | correct_entry(volume: Small, subject: Subject)
  | rename_work(subject: Subject)
  | ask(project: Small, volume: Small, start: Small, length: Small)
  | ask_set(project: Small, choice: Small, start: Small)
  | cancel_request(request: Small)
  | disable(who: Small)  // or enables whoever is disabled
  | pass_days(count: Small)

const names: List<Text> = ["ann", "bo", "cy"]
const volume_numbers: List<Int> = [1, 4, 2, 6, 3, 5]

fn sample_model() -> Model {
  var volumes = Map<Int, ModelVolume>()
  volumes[1] = ModelVolume { translations: [], in_service: [true, true] }
  volumes[2] = ModelVolume { translations: [], in_service: [true] }
  volumes[3] = ModelVolume { translations: [:english_bovary], in_service: [true] }
  volumes[4] = ModelVolume { translations: [:english_bovary], in_service: [true, true] }
  volumes[5] = ModelVolume { translations: [:german_bovary], in_service: [true] }
  volumes[6] = ModelVolume { translations: [:english_fleurs, :english_bovary], in_service: [true] }
  Model { volumes }
}

// Ann has two projects that seal the same anthology, and Bo has finished his draft.
const opening: List<Action> = [
  :begin(0, :english_bovary),
  :begin(1, :english_bovary),
  :begin(2, :german_bovary),
  :begin(0, :english_fleurs),
  :lift(1),
]

// Returns none if there's nothing for the step to be about.
fn action_for(model: Model, step: Step) -> Action? {
  (today, projects) = (model.today, model.projects.size)
  action: Action = match step {
    :begin(who, subject) => :begin(who % 3, subject)
    :lift(project) => :lift(projects - 1 - project % projects)
    :book(project, volume, start, length) => {
      first = today + [0, 1, 3, 4, 8, -1][start]
      :book(project % projects, volume_numbers[volume], first, first + [2, 0, 1, 6, 83, 84][length])
    }
    :borrow(project, volume, length) =>
      :book(projects - 1 - project % projects, volume_numbers[volume], today, today + 3 * length)
    :book_set(project, choice, start) => {
      volumes = chosen_set(model, model.projects[project % projects].subject, choice)
      :book_set(project % projects, volumes, today + 4 * start, 1 + start % 2)
    }
    :cancel_set(project) => :cancel_set(project % projects)
    :cancel(loan) => :cancel(try pick(model, loan, it => model.is_waiting(it)))
    :hand_over(loan, copy_index) =>
      :hand_over(try pick(model, loan, it => model.is_waiting(it)), [0, 1, 0, 1, 0, 2][copy_index])
    :lend(project, volume, copy_index, length) => :lend(
      project % projects,
      volume_numbers[volume],
      [0, 0, 1, 0, 1, 2][copy_index],
      today + [2, 0, 6, 83, 84, -1][length],
    )
    :renew(loan, days) =>
      :renew(try pick(model, loan, it => it.stage is :out), today + [3, 0, 7, 12, 28, 29][days])
    :take_back(loan) => :take_back(try pick(model, loan, it => it.stage is :out))
    :lose(loan) => :lose(try pick(model, loan, it => it.stage is :out))
    :withdraw(volume, copy_index) => :withdraw([1, 4, 2][volume % 3], copy_index % 2)
    :restore(volume) => :restore(volume_numbers[volume], 0)
    :add_copy(volume) => {
      // Copies stay scarce, or nobody would ever be turned away.
      number = [1, 4, 2][volume % 3]
      if model.volume(number).in_service.count(it => it) > 1 { return none }
      :add_copy(number)
    }
    :correct_entry(volume, subject) => {
      // These three stay valid entries with or without a translation.
      number = [2, 6, 1][volume % 3]
      listed = model.volume(number).translations
      others = listed.filter(it => it != subject)
      :list_translations(number, if listed.has(subject) { others } else { others + [subject] })
    }
    :rename_work(subject) => :rename_work(subject)
    :ask(project, volume, start, length) => {
      (earliest, latest) = first_days(today, start)
      volumes: List<Int> = [[1, 2, 2, 1, 3, 6][volume]]
      :ask(ModelRequest {
        project: project % projects,
        volumes,
        is_set: false,
        length: [3, 1, 2, 7, 14, 84][length],
        earliest,
        latest,
      })
    }
    :ask_set(project, choice, start) => {
      (earliest, latest) = first_days(today, start)
      volumes = chosen_set(model, model.projects[project % projects].subject, choice)
      :ask(ModelRequest {
        project: project % projects,
        volumes,
        is_set: true,
        length: 1 + start % 2,
        earliest,
        latest,
      })
    }
    :cancel_request(request) => if request < model.line.size {
      :cancel_request(request)
    } else {
      return none
    }
    :disable(who) => :set_disabled(model.disabled.first() else (who % 3), model.disabled.is_empty())
    :pass_days(count) => :pass_days([1, 1, 2, 3, 5, 8][count])
  }

  if actor(model, action) is some(owner) and model.disabled.has(owner) { none } else { action }
}

fn first_days(today: Int, start: Small) -> (Int, Int) {
  earliest = today + [0, 0, 1, 4, 8, 0][start]
  (earliest, earliest + [12, 3, 20, 0, 8, 85][start])
}

// The translator who does it, unless a librarian does.
fn actor(model: Model, action: Action) -> Int? {
  match action {
    :begin(owner, _) => owner
    :lift(project) | :book(project, _, _, _) | :book_set(project, _, _, _) | :cancel_set(project) =>
      model.projects[project].owner
    :cancel(loan) | :renew(loan, _) => model.owner(model.loans[loan])
    :ask(request) => model.asker(request)
    :cancel_request(i) => model.asker(model.line[i])
    else => none
  }
}

// Usually all of her translations, or all but one. The last two choices are ones to refuse.
fn chosen_set(model: Model, subject: Subject, choice: Small) -> List<Int> {
  all = volume_numbers.filter(it => model.volume(it).translations.has(subject))
  match choice {
    0 | 1 => all
    2 | 3 => all.filter(it => it != all[choice % all.size])
    4 => all + all.filter(it => it == 4)
    else => all + [5]
  }
}

// Usually a loan that suits the step, and sometimes the newest that doesn't.
fn pick(model: Model, choice: Small, suits: fn(ModelLoan) -> Bool) -> Int? {
  if choice == 5 { return model.loans_where(it => not suits(it)).last() }
  suited = model.loans_where(suits)
  suited.get(choice % max(1, suited.size))
}

// ## The server

// The two lists of ids are in the order of the model's projects and loans.
data Library {
  librarian: TestClient,
  people: List<TestClient>,
  model: Model,
  project_ids: List<Text> = [],
  loan_ids: List<Text> = [],
}

table describe(subject: Subject) -> (Str, Language) {
  :english_bovary => ("Madame Bovary", :english)
  :german_bovary  => ("Madame Bovary", :german)
  :english_fleurs => ("Les Fleurs du mal", :english)
}

fn Library.translator(self, project: Int) -> Translator {
  Translator { client: @people[@model.projects[project].owner], project_id: @project_ids[project] }
}

// A librarian looks for someone who has been disabled.
fn Library.reader(self, project: Int) -> TestClient {
  owner = @model.projects[project].owner
  if @model.disabled.has(owner) { @librarian } else { @people[owner] }
}

fn Library.borrower(self, loan: Int) -> TestClient { @people[@model.owner(@model.loans[loan])] }

fn Library.send(edit self, action: Action) {
  match action {
    :begin(owner, subject) => {
      (title, language) = describe(subject)
      @project_ids.push(begun(@people[owner], title, language))
    }
    :lift(project) =>
      @translator(project).client.send(Server.projects.lift_seal(@project_ids[project]))
    :book(project, volume, first, last) => _ = @translator(project).book(volume, first, last)
    :book_set(project, volumes, first, weeks) =>
      book_set(@translator(project), first, weeks, volumes)
    :cancel_set(project) => {
      who = @translator(project)
      who.client.send(Server.comparison.cancel(who.project_id, Seen.of(booked_set_of(who))))
    }
    :cancel(loan) => @borrower(loan).send(Server.booking.cancel(@loan_ids[loan]))
    :hand_over(loan, copy_index) => hand(@librarian, @loan_ids[loan], copy_index)
    :lend(project, volume, copy_index, last) => _ =
      lend_at_desk(@librarian, "{volume}-{Char(u8(97 + copy_index))}", @translator(project), last)
    :renew(loan, last) => @borrower(loan).send(Server.renewal.renew(@loan_ids[loan], march(last)))
    :take_back(loan) => _ = @librarian.send(Server.desk.take_back([@loan_ids[loan]]))
    :lose(loan) => _ = @librarian.send(Server.copies.record_lost(@loan_ids[loan]))
    :withdraw(volume, copy_index) => _ = @librarian.send(Server.copies.withdraw(volume, copy_index))
    :restore(volume, copy_index) => @librarian.send(Server.copies.restore(volume, copy_index))
    :add_copy(volume) => @librarian.send(Server.copies.add(volume))
    :list_translations(volume, translations) => @list_translations(volume, translations)
    :rename_work(subject) => {
      // The author changes, since these tests find a work by its title.
      id = work_id(@librarian, describe(subject).0)
      correct_work(@librarian, id, work => { work.author = "Author {@model.daybook.size}" })
    }
    :ask(ModelRequest { project, volumes, is_set, length, earliest, latest }) => if is_set {
      _ = ask_set(@translator(project), volumes, length, earliest, latest)
    } else {
      _ = ask(@translator(project), volumes[0], length, earliest, latest)
    }
    :cancel_request(i) => {
      id = copy @librarian.send(Server.requests.everyones())[i].id
      @reader(@model.line[i].project).send(Server.requests.cancel(id))
    }
    :set_disabled(owner, is_disabled) => {
      @librarian.send(Server.people.set_disabled(id_of(@librarian, names[owner]), is_disabled))
      if not is_disabled { @people[owner] = signed_in(names[owner]) }
    }
    :pass_days(count) => {
      wait(24h * count)
      @librarian = signed_in("admin")  // A session doesn't last for ever.
      for owner, name in names {
        if not @model.disabled.has(owner) { @people[owner] = signed_in(name) }
      }
    }
  }
}

fn Library.list_translations(self, volume: Int, translations: [Subject]) {
  correct_entry(@librarian, volume, entry => {
    for subject in Subject.all {
      (title, language) = describe(subject)
      id = work_id(@librarian, title)
      if not translations.has(subject) {
        entry.parts.retain(it => (it.work_id, it.form, it.language) != (id, :translation, language))
      } else if not @model.volume(volume).translations.has(subject) {
        entry.parts.push(PartEntry {
          id: 10 + Int(subject),
          work_id: id,
          form: :translation,
          language,
        })
      }
    }
  })
}

// Returns whether it was accepted.
fn Library.act(edit self, action: Action) -> Bool {
  wait(1s)  // so that an account's lines, which go by their dates, never tie
  expected = @model.after(action)
  @send(action) catch refusal {
    expect expected is none and refusal.kind is :invalid | :not_found
    @expect_same_as_model()
    return false
  }

  expect expected is not none
  if expected is some(model) { @model = model }
  @note_new_loans()
  for volume in volume_numbers { @expect_nobody_waits_needlessly(volume) }
  @expect_same_as_model()
  @expect_no_harm()
  true
}

// Ids sort in the order in which they were made. A loan that has already been replaced isn't
// listed.
fn Library.note_new_loans(edit self) {
  listed =
    @project_ids.flat_map(id => @librarian.send(Server.loans.of_project(id)).loans.map(it => it.id))
  var new_ids = listed.filter(id => not @loan_ids.has(id)).sorted().reversed()
  for i in @loan_ids.size..@model.loans.size {
    is_listed = @model.loans[i].stage is not :replaced
    @loan_ids.push(if is_listed { new_ids.pop() else "missing" } else { "replaced" })
  }
}

// ## What it shows

fn Library.expect_same_as_model(self) {
  for project, id in @project_ids {
    listed = @reader(project).send(Server.loans.of_project(id)).loans
    expected = @model.loans_where(it => it.project == project and it.stage is not :replaced)
    expect listed.map(it => it.id) == expected.map(i => @loan_ids[i])
    for at, i in expected { expect_same_loan(@model, i, listed[at]) }
    @expect_same_account(project)
    @expect_same_recalls(project)
  }

  line = @librarian.send(Server.requests.everyones())
  expect line.size == @model.line.size
  for i, listed in line { @expect_same_request(@model.line[i], listed) }

  for owner, reader in @people {
    if @model.disabled.has(owner) { continue }
    listings = reader.send(Server.catalog.search("Bovary"))
    for listing in listings.filter(it => volume_numbers.has(it.number)) {
      expect listing.is_sealed == @model.is_sealed(owner, listing.number)
    }
  }
}

fn Library.expect_same_recalls(self, project: Int) {
  ModelProject { owner, is_lifted, .. } = @model.projects[project]
  at_home = @model.loans_where(it => it.stage is :out and @model.owner(it) == owner)
  sealed = at_home.filter(
    i => not is_lifted and @model.is_translation_for(project, @model.loans[i].volume)
  )
  listed = @reader(project).send(Server.loans.recalled_by(@project_ids[project]))
  expect listed.map(it => (it.loan_id, it.shelfmark))
    == sealed.map(i => (@loan_ids[i], shelfmark_of(@model.loans[i])))
}

fn shelfmark_of(loan: ModelLoan) -> Text { "000{loan.volume}-{Char(u8(65 + loan.copy_index))}" }

fn Library.expect_same_request(self, request: ModelRequest, listed: ListedRequest) {
  expect (listed.project_id, listed.is_set) == (@project_ids[request.project], request.is_set)
  expect listed.volume_numbers == request.volumes
  expect listed.day_count == request.length * if request.is_set { 7 } else { 1 }
  expect listed.first_days == Days { first: march(request.earliest), last: march(request.latest) }

  // If nothing of her own is in the way, it names each volume that she couldn't book by itself.
  soonest = max(@model.today, request.earliest)
  taken = listed.reasons.filter_map(it => if it.obstacle is :no_free_copy(number) {
    number
  } else {
    none
  })

  if @model.with_spare_copies().accepts(by_hand(request, soonest)) {
    expect listed.reasons.size == taken.size
    expect taken == request.volumes.filter(
      it => not @model.accepts(by_hand(ModelRequest { ..request, volumes: [it] }, soonest))
    )
  } else {
    expect taken.is_empty() and not listed.reasons.is_empty()
  }
}

fn Library.expect_same_mail(self, since: Checkpoint) {
  wait(1m)
  for owner, name in names {
    expect mail_to(name, since).map(it => kind_of(it).name).sorted()
      == @model.mail.filter(it => it.0 == owner).map(it => it.1.name).sorted()
  }
}

fn kind_of(mail: Str) -> ModelMail {
  if mail.starts_with("Your request has been booked") { return :booked }
  if mail.starts_with("This copy has been lent") { :lent } else { :lapsed }
}

fn Library.expect_same_account(self, project: Int) {
  account = @reader(project).send(Server.statement.of_project(@project_ids[project]))
  (before, after) = @model.account(project)
  expect account.before.map(it => it.id) == before.map(i => @loan_ids[i])
  expect account.after.map(it => it.id) == after.map(i => @loan_ids[i])
  expect account.project.lifted?.date == @model.day_of(:lifted(project)).map(day => march(day))

  lines = account.before + account.after
  for at, i in before + after {
    (line, loan) = (lines[at], @model.loans[i])
    expect line.shelfmark == shelfmark_of(loan)
    expect line.handed == @model.day_of(:handed(i)).map(day => march(day))
    expect line.closed == @model.day_of(:closed(i)).map(day => march(day))
    expect line.is_lost == (loan.stage is :lost)
    expect line.is_for_other_project == (loan.project != project)
    expect line.translated_by.is_empty() != @model.is_translation_for(project, loan.volume)
    expect line.is_corrected == @model.is_corrected_for(project, loan.volume)
  }

  var listed = List<(ModelCorrection, Int)>()
  for correction in account.corrections {
    day = days.days_from(march(0), correction.date)
    match correction.effect {
      :work(_, _) => listed.push((:renamed, day))
      :volume(number, _, taken_off, added) => {
        for _ in taken_off { listed.push((:taken_off(number), day)) }
        for _ in added { listed.push((:added(number), day)) }
      }
    }
  }

  expect listed == @model.corrections(project)
}

// The screens have to offer just what the library would accept.
fn expect_same_loan(model: Model, i: Int, listed: ListedLoan) {
  loan = model.loans[i]
  expect (listed.volume_number, listed.is_in_set) == (loan.volume, loan.is_in_set)
  expect listed.days == Days { first: march(loan.first), last: march(loan.last) }
  expect listed.statuses == expected_statuses(model, i)
  if listed.statuses.has(:ready) {
    expect model.accepts(:hand_over(i, listed.copy_index))
  } else {
    expect listed.copy_index == loan.copy_index
  }

  renewed_until = listed.renewable_until.map(last => days.days_from(march(0), last))
  expect renewed_until is none or model.accepts(:renew(i, renewed_until else 0))
  expect not model.accepts(:renew(i, (renewed_until else loan.last) + 1))
}

fn expected_statuses(model: Model, i: Int) -> List<Status> {
  loan = model.loans[i]
  unsealed = expected_status(model.without_seals(), i)
  if not model.is_sealed(model.owner(loan), loan.volume) { return [unsealed] }
  match unsealed {
    :upcoming | :ready => [:held]
    :no_copy | :awaits_her_copy => [:held, unsealed]
    :out => [:recalled]
    :overdue => [:recalled, unsealed]
    else => [unsealed]
  }
}

fn expected_status(model: Model, i: Int) -> Status {
  loan = model.loans[i]
  copy_indexes = List.filled_by(model.volume(loan.volume).in_service.size, it => it)
  match loan.stage {
    :booked if not model.is_waiting(loan) => :missed
    :booked if copy_indexes.any(it => model.accepts(:hand_over(i, it))) => :ready
    :booked if copy_indexes.any(it => model.waits_for_her_copy(i, it)) => :awaits_her_copy
    :booked if loan.first <= model.today => :no_copy
    :booked if not model.volume(loan.volume).in_service[loan.copy_index] => :no_copy
    :booked => :upcoming
    :out if model.is_overdue(loan) => :overdue
    :out => :out
    :returned => :returned
    :lost => :lost
    :canceled | :replaced => :canceled
  }
}

// These don't ask the model, so they'd notice a mistake that it shares with the server.
fn Library.expect_no_harm(self) {
  for number in volume_numbers {
    var promised = Set<(Int, Date)>()
    for promise in @librarian.send(Server.booking.availability(number)).shelf.promises {
      for day in promise.days.first.through(promise.days.last) {
        expect not promised.has((promise.copy_index, day))
        promised.add((promise.copy_index, day))
      }
    }
  }

  current = @librarian.send(Server.loans.current()).loans
  out = current.filter(it => phase_of(it.statuses) is :out)
  for loan in current.filter(it => it.statuses.has(:no_copy)) {
    // Nobody is told that there's no copy while hers is on the shelf.
    shelf = @librarian.send(Server.booking.availability(loan.volume_number)).shelf
    expect shelf.copies[loan.copy_index] is not :on_shelf
  }

  expect Set.of(out.map(it => it.shelfmark)).size == out.size
  expect Set.of(out.map(it => (it.translator, it.volume_number))).size == out.size
}

// No booking is left on a withdrawn copy while a newcomer could have another for the same days.
fn Library.expect_nobody_waits_needlessly(self, volume: Int) {
  availability = @librarian.send(Server.booking.availability(volume))
  for promise in availability.shelf.promises {
    if availability.shelf.copies[promise.copy_index] is not :withdrawn { continue }
    left =
      Days.between(max(availability.today, promise.days.first), promise.days.last) else continue
    expect availability.shelf.free_copy(left) is none
  }
}

fn play_steps(first_actions: [Action], steps: [Step]) {
  play(() => {
    var library = Library {
      librarian: stocked(),
      people: names.map(name => joined(name)),
      model: sample_model(),
    }

    since = checkpoint()
    for action in first_actions { expect library.act(action) }
    for step in steps {
      action = action_for(library.model, step) else continue
      is_accepted = library.act(action)
      if is_accepted and step is :borrow(_, _, _) {
        loan = library.model.loans.size - 1
        _ = library.act(:hand_over(loan, library.model.loans[loan].copy_index))
      }
    }

    library.expect_same_mail(since)
    kill()
    start([])
    library.expect_same_as_model()
  })
}

type Steps = List<Step> where 40 <= it.size <= 80

test "the library does just what a plain model does" (steps: Steps) with scenarios {
  set_time_limit(5m)
  play_steps(opening, steps)
}

// Most copies are taken, and everyone is waiting for something that another has.
const crowd: List<Action> = [
  :book(2, 2, 1, 20),
  :hand_over(0, 0),
  :book(2, 1, 1, 4),
  :hand_over(1, 0),
  :book(1, 1, 1, 20),
  :book(0, 1, 6, 16),
  :book_set(1, [3, 6], 3, 3),
  :book_set(0, [3, 4], 24, 2),
  :ask(ModelRequest {
    project: 2,
    volumes: [3],
    is_set: false,
    length: 5,
    earliest: 22,
    latest: 26,
  }),
  :ask(ModelRequest {
    project: 0,
    volumes: [3, 4, 6],
    is_set: true,
    length: 1,
    earliest: 3,
    latest: 16,
  }),
  :ask(ModelRequest {
    project: 1,
    volumes: [2],
    is_set: false,
    length: 7,
    earliest: 1,
    latest: 20,
  }),
  :ask(ModelRequest {
    project: 3,
    volumes: [2],
    is_set: false,
    length: 4,
    earliest: 2,
    latest: 12,
  }),
  :ask(ModelRequest { project: 3, volumes: [6], is_set: true, length: 1, earliest: 5, latest: 20 }),
]

// Each step comes after a request, so that the line is seldom empty.
type Asking = (Small, Small, Small, Small)
type BusySteps = List<(Asking, Step)> where 15 <= it.size <= 25

test "a busy line is served just as a plain model serves it" (steps: BusySteps) with scenarios {
  set_time_limit(5m)
  play_steps(opening + crowd, steps.flat_map((((project, volume, start, length), step)) => {
    asking: Step = if length == 5 {
      :ask_set(project, volume, start)
    } else {
      :ask(project, volume, start, length)
    }

    [asking, step]
  }))
}

// Each step comes after someone has walked up to the desk, so that many such loans are out.
type WalkUp = (Small, Small, Small, Small)
type WalkUpSteps = List<(WalkUp, Step)> where 15 <= it.size <= 25

test "a busy desk lends just what a plain model does" (steps: WalkUpSteps) with scenarios {
  set_time_limit(5m)
  play_steps(opening, steps.flat_map((((project, volume, copy_index, length), step)) => {
    [Step.lend(project, volume, copy_index, length), step]
  }))
}

// Each of them has one copy of a volume, and a booking of it that begins when that's due back.
const second_bookings: List<Action> = [
  :book(0, 1, 4, 30),
  :lend(0, 1, 1, 3),
  :book(2, 4, 6, 30),
  :lend(2, 4, 0, 5),
  :book(1, 2, 5, 30),
  :lend(1, 2, 0, 4),
]

type FewSteps = List<Step> where 8 <= it.size <= 12

test "a booking behind her own loan has just the statuses that a plain model gives it" (
  steps: FewSteps,
) with scenarios {
  set_time_limit(5m)
  play_steps(opening + second_bookings, steps.flat_map(step => [step, Step.pass_days(0)]))
}
