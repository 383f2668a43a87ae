// Plays generated weeks at the library, on the server and on the plain model in model.tests. The
// server has to accept just what the model does, and show the same things after each step.
import calls { Edit, Seen }
import time { Date }
import server/scenarios { TestClient, kill, start, wait }
import ../share/days { Days }
import ../share/languages { Language }
import ./account { joined, signed_in }
import ./booking { Translator, march }
import ./cataloging { PartEntry }
import ./comparison { book_set, booked_set_of }
import ./copies
import ./corrections { correct_work }
import ./desk { hand }
import ./loans { ListedLoan, Status }
import ./main { play }
import ./model { Action, Model, ModelCorrection, ModelLoan, ModelProject, ModelVolume, Subject }
import ./projects { begun, work_id }
import ./renewal
import ./samples { stocked }
import ./catalog
import ./statement

// ## The steps

type Small = Int where 0 <= it <= 5

// A step picks a person, a project, a volume or a loan by a Small, and counts its days from today.
type Step =
  | begin(who: Small, subject: Subject)
  | lift(project: Small)
  | book(project: Small, volume: Small, start: Small, length: Small)
  | borrow(project: Small, volume: Small, length: Small)  // books it and collects it at once
  | book_set(project: Small, choice: Small, start: Small)
  | cancel_set(project: Small)
  | cancel(loan: Small)
  | hand_over(loan: Small, copy_index: Small)
  | renew(loan: Small, days: Small)
  | take_back(loan: Small)
  | lose(loan: Small)
  | withdraw(volume: Small, copy_index: Small)
  | restore(volume: Small)
  | add_copy(volume: Small)
  | correct_entry(volume: Small, subject: Subject)
  | rename_work(subject: Subject)
  | pass_days(count: Small)

const names: List<Text> = ["ann", "bo", "cy"]
const volume_numbers: List<Int> = [1, 4, 2, 6, 3, 5]

fn sample_model() -> Model {
  var volumes = Map<Int, ModelVolume>()
  volumes[1] = ModelVolume { translations: [], in_service: [true, true] }
  volumes[2] = ModelVolume { translations: [], in_service: [true] }
  volumes[3] = ModelVolume { translations: [:english_bovary], in_service: [true] }
  volumes[4] = ModelVolume { translations: [:english_bovary], in_service: [true, true] }
  volumes[5] = ModelVolume { translations: [:german_bovary], in_service: [true] }
  volumes[6] = ModelVolume { translations: [:english_fleurs, :english_bovary], in_service: [true] }
  Model { volumes }
}

// Ann has two projects that seal the same anthology, and Bo has finished his draft.
const opening: List<Action> = [
  :begin(0, :english_bovary),
  :begin(1, :english_bovary),
  :begin(2, :german_bovary),
  :begin(0, :english_fleurs),
  :lift(1),
]

// Returns none if there's nothing for the step to be about.
fn action_for(model: Model, step: Step) -> Action? {
  (today, projects) = (model.today, model.projects.size)
  action: Action = match step {
    :begin(who, subject) => :begin(who % 3, subject)
    :lift(project) => :lift(projects - 1 - project % projects)
    :book(project, volume, start, length) => {
      first = today + [0, 1, 3, 4, 8, -1][start]
      :book(project % projects, volume_numbers[volume], first, first + [2, 0, 1, 6, 83, 84][length])
    }
    :borrow(project, volume, length) =>
      :book(projects - 1 - project % projects, volume_numbers[volume], today, today + 3 * length)
    :book_set(project, choice, start) => {
      volumes = chosen_set(model, model.projects[project % projects].subject, choice)
      :book_set(project % projects, volumes, today + 4 * start, 1 + start % 2)
    }
    :cancel_set(project) => :cancel_set(project % projects)
    :cancel(loan) => :cancel(try pick(model, loan, it => model.is_waiting(it)))
    :hand_over(loan, copy_index) =>
      :hand_over(try pick(model, loan, it => model.is_waiting(it)), [0, 1, 0, 1, 0, 2][copy_index])
    :renew(loan, days) =>
      :renew(try pick(model, loan, it => it.stage is :out), today + [3, 0, 7, 12, 28, 29][days])
    :take_back(loan) => :take_back(try pick(model, loan, it => it.stage is :out))
    :lose(loan) => :lose(try pick(model, loan, it => it.stage is :out))
    :withdraw(volume, copy_index) => :withdraw([1, 4, 2][volume % 3], copy_index % 2)
    :restore(volume) => :restore(volume_numbers[volume], 0)
    :add_copy(volume) => {
      // Copies stay scarce, or nobody would ever be turned away.
      number = [1, 4, 2][volume % 3]
      if model.volume(number).in_service.count(it => it) > 1 { return none }
      :add_copy(number)
    }
    :correct_entry(volume, subject) => {
      // These three stay valid entries with or without a translation.
      number = [2, 6, 1][volume % 3]
      listed = model.volume(number).translations
      others = listed.filter(it => it != subject)
      :list_translations(number, if listed.has(subject) { others } else { others + [subject] })
    }
    :rename_work(subject) => :rename_work(subject)
    :pass_days(count) => :pass_days([1, 1, 2, 3, 5, 8][count])
  }

  action
}

// Usually all of her translations, or all but one. The last two choices are ones to refuse.
fn chosen_set(model: Model, subject: Subject, choice: Small) -> List<Int> {
  all = volume_numbers.filter(it => model.volume(it).translations.has(subject))
  match choice {
    0 | 1 => all
    2 | 3 => all.filter(it => it != all[choice % all.size])
    4 => all + all.filter(it => it == 4)
    else => all + [5]
  }
}

// Usually a loan that suits the step, and sometimes the newest that doesn't.
fn pick(model: Model, choice: Small, suits: fn(ModelLoan) -> Bool) -> Int? {
  if choice == 5 { return model.loans_where(it => not suits(it)).last() }
  suited = model.loans_where(suits)
  suited.get(choice % max(1, suited.size))
}

// ## The server

// The two lists of ids are in the order of the model's projects and loans.
data Library {
  librarian: TestClient,
  people: List<TestClient>,
  model: Model,
  project_ids: List<Text> = [],
  loan_ids: List<Text> = [],
}

table describe(subject: Subject) -> (Str, Language) {
  :english_bovary => ("Madame Bovary", :english)
  :german_bovary  => ("Madame Bovary", :german)
  :english_fleurs => ("Les Fleurs du mal", :english)
}

fn Library.translator(self, project: Int) -> Translator {
  Translator { client: @people[@model.projects[project].owner], project_id: @project_ids[project] }
}

fn Library.borrower(self, loan: Int) -> TestClient { @people[@model.owner(@model.loans[loan])] }

fn Library.send(edit self, action: Action) {
  match action {
    :begin(owner, subject) => {
      (title, language) = describe(subject)
      @project_ids.push(begun(@people[owner], title, language))
    }
    :lift(project) =>
      @translator(project).client.send(Server.projects.lift_seal(@project_ids[project]))
    :book(project, volume, first, last) =>
      @loan_ids.push(@translator(project).book(volume, first, last))
    :book_set(project, volumes, first, weeks) => {
      book_set(@translator(project), first, weeks, volumes)
      @loan_ids.extend(booked_set_of(@translator(project))?.loan_ids else [])
    }
    :cancel_set(project) => {
      who = @translator(project)
      who.client.send(Server.comparison.cancel(who.project_id, Seen.of(booked_set_of(who))))
    }
    :cancel(loan) => @borrower(loan).send(Server.booking.cancel(@loan_ids[loan]))
    :hand_over(loan, copy_index) => hand(@librarian, @loan_ids[loan], copy_index)
    :renew(loan, last) => @borrower(loan).send(Server.renewal.renew(@loan_ids[loan], march(last)))
    :take_back(loan) => _ = @librarian.send(Server.desk.take_back([@loan_ids[loan]]))
    :lose(loan) => _ = @librarian.send(Server.copies.record_lost(@loan_ids[loan]))
    :withdraw(volume, copy_index) => _ = @librarian.send(Server.copies.withdraw(volume, copy_index))
    :restore(volume, copy_index) => @librarian.send(Server.copies.restore(volume, copy_index))
    :add_copy(volume) => @librarian.send(Server.copies.add(volume))
    :list_translations(volume, translations) => @list_translations(volume, translations)
    :rename_work(subject) => {
      // The author changes, since these tests find a work by its title.
      id = work_id(@librarian, describe(subject).0)
      correct_work(@librarian, id, work => { work.author = "Author {@model.daybook.size}" })
    }
    :pass_days(count) => {
      wait(24h * count)
      @librarian = signed_in("admin")  // A session doesn't last for ever.
      @people = names.map(name => signed_in(name))
    }
  }
}

fn Library.list_translations(self, volume: Int, translations: [Subject]) {
  entry = @librarian.send(Server.cataloging.entry(volume))
  var corrected = copy entry
  for subject in Subject.all {
    (title, language) = describe(subject)
    id = work_id(@librarian, title)
    if not translations.has(subject) {
      corrected.parts.retain(
        it => (it.work_id, it.form, it.language) != (id, :translation, language)
      )
    } else if not @model.volume(volume).translations.has(subject) {
      corrected.parts.push(PartEntry {
        id: 10 + Int(subject),
        work_id: id,
        form: :translation,
        language,
      })
    }
  }

  _ = @librarian.send(Server.cataloging.update(volume, Edit.of(entry, corrected)))
}

// Returns whether it was accepted.
fn Library.act(edit self, action: Action) -> Bool {
  wait(1s)  // so that an account's lines, which go by their dates, never tie
  expected = @model.after(action)
  @send(action) catch refusal {
    expect expected is none and refusal.kind is :invalid | :not_found
    @expect_same_as_model()
    return false
  }

  expect expected is not none
  if expected is some(model) { @model = model }
  for volume in volume_numbers { @expect_nobody_waits_needlessly(volume) }
  @expect_same_as_model()
  @expect_no_harm()
  true
}

// ## What it shows

fn Library.expect_same_as_model(self) {
  for project, id in @project_ids {
    listed = @translator(project).client.send(Server.loans.of_project(id)).loans
    expected = @model.loans_where(it => it.project == project and it.stage is not :replaced)
    expect listed.map(it => it.id) == expected.map(i => @loan_ids[i])
    for at, i in expected { expect_same_loan(@model, i, listed[at]) }
    @expect_same_account(project)
  }

  for owner, reader in @people {
    listings = reader.send(Server.catalog.search("Bovary"))
    for listing in listings.filter(it => volume_numbers.has(it.number)) {
      expect listing.is_sealed == @model.is_sealed(owner, listing.number)
    }
  }
}

fn Library.expect_same_account(self, project: Int) {
  account = @translator(project).client.send(Server.statement.of_project(@project_ids[project]))
  (before, after) = @model.account(project)
  expect account.before.map(it => it.id) == before.map(i => @loan_ids[i])
  expect account.after.map(it => it.id) == after.map(i => @loan_ids[i])
  expect account.project.lifted?.date == @model.day_of(:lifted(project)).map(day => march(day))

  lines = account.before + account.after
  for at, i in before + after {
    (line, loan) = (lines[at], @model.loans[i])
    expect line.shelfmark == "000{loan.volume}-{Char(u8(65 + loan.copy_index))}"
    expect line.handed == @model.day_of(:handed(i)).map(day => march(day))
    expect line.closed == @model.day_of(:closed(i)).map(day => march(day))
    expect line.is_lost == (loan.stage is :lost)
    expect line.is_for_other_project == (loan.project != project)
    expect line.translated_by.is_empty() != @model.is_translation_for(project, loan.volume)
    expect line.is_corrected == @model.is_corrected_for(project, loan.volume)
  }

  var listed = List<(ModelCorrection, Int)>()
  for correction in account.corrections {
    day = days.days_from(march(0), correction.date)
    match correction.effect {
      :work(_, _) => listed.push((:renamed, day))
      :volume(number, _, taken_off, added) => {
        for _ in taken_off { listed.push((:taken_off(number), day)) }
        for _ in added { listed.push((:added(number), day)) }
      }
    }
  }

  expect listed == @model.corrections(project)
}

// The screens have to offer just what the library would accept.
fn expect_same_loan(model: Model, i: Int, listed: ListedLoan) {
  loan = model.loans[i]
  expect (listed.volume_number, listed.is_in_set) == (loan.volume, loan.is_in_set)
  expect listed.days == Days { first: march(loan.first), last: march(loan.last) }
  expect listed.status == expected_status(model, i)
  if listed.status is :ready {
    expect model.after(:hand_over(i, listed.copy_index)) is not none
  } else {
    expect listed.copy_index == loan.copy_index
  }

  renewed_until = listed.renewable_until.map(last => days.days_from(march(0), last))
  expect renewed_until is none or model.after(:renew(i, renewed_until else 0)) is not none
  expect model.after(:renew(i, (renewed_until else loan.last) + 1)) is none
}

fn expected_status(model: Model, i: Int) -> Status {
  loan = model.loans[i]
  is_sealed = model.is_sealed(model.owner(loan), loan.volume)
  copy_indexes = List.filled_by(model.volume(loan.volume).in_service.size, it => it)
  match loan.stage {
    :booked if not model.is_waiting(loan) => :missed
    :booked if is_sealed => :held
    :booked if copy_indexes.any(it => model.after(:hand_over(i, it)) is not none) => :ready
    :booked if loan.first <= model.today => :delayed
    :booked if not model.volume(loan.volume).in_service[loan.copy_index] => :delayed
    :booked => :upcoming
    :out if model.is_overdue(loan) => :overdue
    :out => if is_sealed { :recalled } else { :out }
    :returned => :returned
    :lost => :lost
    :canceled | :replaced => :canceled
  }
}

// These don't ask the model, so they'd notice a mistake that it shares with the server.
fn Library.expect_no_harm(self) {
  for number in volume_numbers {
    var promised = Set<(Int, Date)>()
    for promise in @librarian.send(Server.booking.availability(number)).shelf.promises {
      for day in promise.days.first.through(promise.days.last) {
        expect not promised.has((promise.copy_index, day))
        promised.add((promise.copy_index, day))
      }
    }
  }

  current = @librarian.send(Server.loans.current()).loans
  out = current.filter(it => it.status is :out | :overdue | :recalled)
  expect Set.of(out.map(it => it.shelfmark)).size == out.size
  expect Set.of(out.map(it => (it.translator, it.volume_number))).size == out.size
}

// No booking is left on a withdrawn copy while a newcomer could have another for the same days.
fn Library.expect_nobody_waits_needlessly(self, volume: Int) {
  availability = @librarian.send(Server.booking.availability(volume))
  for promise in availability.shelf.promises {
    if availability.shelf.copies[promise.copy_index] is not :withdrawn { continue }
    left =
      Days.between(max(availability.today, promise.days.first), promise.days.last) else continue
    expect availability.shelf.free_copy(left) is none
  }
}

type Steps = List<Step> where 40 <= it.size <= 80

test "the library does just what a plain model does" (steps: Steps) with scenarios {
  set_time_limit(5m)
  play(() => {
    var library = Library {
      librarian: stocked(),
      people: names.map(name => joined(name)),
      model: sample_model(),
    }

    for action in opening { expect library.act(action) }
    for step in steps {
      action = action_for(library.model, step) else continue
      is_accepted = library.act(action)
      if is_accepted and step is :borrow(_, _, _) {
        loan = library.model.loans.size - 1
        _ = library.act(:hand_over(loan, library.model.loans[loan].copy_index))
      }
    }

    kill()
    start([])
    library.expect_same_as_model()
  })
}
