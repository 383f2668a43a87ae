// A plain model of the library, written from NOTES.md. It shares no code or constant with the
// server, and weeks.tests compares the two. A day is a number, which counts from March 1 as 1.

// What a project translates, and so what it seals.
pub type Subject = english_bovary | german_bovary | english_fleurs

pub data ModelVolume { translations: List<Subject>, in_service: List<Bool> }
pub data ModelProject { owner: Int, subject: Subject, is_lifted: Bool = false }
pub type ModelStage = booked | canceled | replaced | out | returned | lost

pub data ModelLoan {
  project: Int,
  volume: Int,
  copy_index: Int,
  first: Int,
  last: Int,
  is_in_set: Bool,
  stage: ModelStage = :booked,
}

pub data ModelRequest {
  project: Int,
  volumes: List<Int>,
  is_set: Bool,
  length: Int,  // in weeks, for a set
  earliest: Int,
  latest: Int,
}

// A person, a project, a loan or a request is known by its place in a list, and a volume by its
// number.
pub type Action =
  | begin(owner: Int, subject: Subject)
  | lift(project: Int)
  | book(project: Int, volume: Int, first: Int, last: Int)
  | book_set(project: Int, volumes: List<Int>, first: Int, weeks: Int)
  | cancel_set(project: Int)
  | cancel(loan: Int)
  | hand_over(loan: Int, copy_index: Int)
  | lend(project: Int, volume: Int, copy_index: Int, last: Int)
  | renew(loan: Int, last: Int)
  | take_back(loan: Int)
  | lose(loan: Int)
  | withdraw(volume: Int, copy_index: Int)
  | restore(volume: Int, copy_index: Int)
  | add_copy(volume: Int)
  | list_translations(volume: Int, translations: List<Subject>)
  | rename_work(subject: Subject)
  | ask(ModelRequest)
  | cancel_request(request: Int)
  | set_disabled(owner: Int, is_disabled: Bool)
  | pass_days(count: Int)

// What the desk's daybook would record.
pub type Event =
  | begun(project: Int)
  | handed(loan: Int)
  | closed(loan: Int)
  | lifted(project: Int)
  | corrected(subject: Subject, what: ModelCorrection)

pub type ModelMail = booked | lapsed | lent
pub type ModelCorrection = renamed | added(volume: Int) | taken_off(volume: Int)

pub data Model {
  volumes: Map<Int, ModelVolume>,
  projects: List<ModelProject> = [],
  loans: List<ModelLoan> = [],
  line: List<ModelRequest> = [],
  disabled: List<Int> = [],
  mail: List<(Int, ModelMail)> = [],  // whom each was sent to, and what it tells of
  today: Int = 1,
  daybook: List<(Event, Int)> = [],  // each event and its day, oldest first
}

// Returns none if the library should refuse.
pub fn Model.after(self, action: Action) -> Model? {
  var next = copy self
  next.apply(action) catch _ { return none }
  next.serve(just_asked: if action is :ask(request) { request } else { none })
  next
}

pub fn Model.accepts(self, action: Action) -> Bool {
  var next = copy self
  next.apply(action) catch _ { return false }
  true
}

type Refusal {}

fn need(holds: Bool) {
  if not holds { fail Refusal {} }
}

fn Model.apply(edit self, action: Action) {
  match action {
    :begin(owner, subject) => {
      need(not @projects.has(ModelProject { owner, subject }))
      @daybook.push((:begun(@projects.size), @today))
      @projects.push(ModelProject { owner, subject })
    }
    :lift(project) => {
      need(not @projects[project].is_lifted)
      @projects[project].is_lifted = true
      @daybook.push((:lifted(project), @today))
    }
    :book(project, volume, first, last) => {
      need(not @is_sealed(@projects[project].owner, volume))
      @book(ModelLoan { project, volume, copy_index: 0, first, last, is_in_set: false })
    }
    :book_set(project, volumes, first, weeks) => {
      need(not volumes.is_empty())
      @release_set(project, :replaced)
      for volume in volumes {
        need(@is_translation_for(project, volume))
        last = first + 7 * weeks - 1
        @book(ModelLoan { project, volume, copy_index: 0, first, last, is_in_set: true })
      }
    }
    :cancel_set(project) => @release_set(project, :canceled)
    :cancel(i) => {
      need(@loans[i].stage is :booked | :canceled)
      @loans[i].stage = :canceled
    }
    :hand_over(i, copy_index) => {
      loan = ModelLoan { ..@loans[i], copy_index, first: @today, stage: :out }
      need(@loans[i].stage is :booked and @loans[i].first - 3 <= @today <= loan.last)
      need(not @is_out(loan.volume, copy_index))
      @run(i, loan)
      @daybook.push((:handed(i), @today))
    }
    :lend(project, volume, copy_index, last) => {
      loan = ModelLoan {
        project,
        volume,
        copy_index,
        first: @today,
        last,
        is_in_set: false,
        stage: :out,
      }

      need(not @disabled.has(@owner(loan)) and not @is_sealed(@owner(loan), volume))
      need(not @is_out(volume, copy_index) and @is_free(loan))
      @need_within_limits(loan)
      @daybook.push((:handed(@loans.size), @today))
      @loans.push(loan)
      @mail.push((@owner(loan), :lent))
    }
    :renew(i, last) => {
      need(@loans[i].stage is :out and @today <= @loans[i].last < last <= @today + 28)
      @run(i, ModelLoan { ..@loans[i], last })
    }
    :take_back(i) => @close(i, :returned)
    :lose(i) => {
      @close(i, :lost)
      @withdraw(copy @loans[i].volume, copy @loans[i].copy_index)
    }
    :withdraw(volume, copy_index) => @withdraw(volume, copy_index)
    :restore(volume, copy_index) => @set_in_service(volume, copy_index, true)
    :add_copy(volume) => {
      var stocked = @volume(volume)
      need(stocked.in_service.size < 26)
      stocked.in_service.push(true)
      @volumes[volume] = stocked
    }
    :list_translations(volume, translations) => {
      entry = @volume(volume)
      for subject in Subject.all {
        if entry.translations.has(subject) == translations.has(subject) { continue }
        what: ModelCorrection = if translations.has(subject) {
          :added(volume)
        } else {
          :taken_off(volume)
        }

        @daybook.push((:corrected(subject, what), @today))
      }

      @volumes[volume] = ModelVolume { ..entry, translations }
    }
    :rename_work(subject) => {
      for other in Subject.all {
        if (other is :english_fleurs) != (subject is :english_fleurs) { continue }  // another work
        @daybook.push((:corrected(other, :renamed), @today))
      }
    }
    :ask(request) => @ask(request)
    :cancel_request(i) => _ = @line.remove(i)
    :set_disabled(owner, is_disabled) => {
      @disabled.retain(it => it != owner)
      if is_disabled { @disabled.push(owner) }
    }
    :pass_days(count) => for _ in 0..count {
      @today += 1
      @serve()
    }
  }
}

fn Model.book(edit self, loan: ModelLoan) {
  @need_within_limits(loan)
  @loans.push(@on_free_copy(loan) else fail Refusal {})
}

fn Model.need_within_limits(self, loan: ModelLoan) {
  need(@today <= loan.first <= @today + 730 and loan.first <= loan.last < loan.first + 84)
  hers = @current().filter(it => @owner(it) == @owner(loan))
  need(hers.size < 40 and not hers.any(it => @is_overdue(it)))
  need(not hers.any(it => it.volume == loan.volume and share_a_day(it, loan)))
}

fn Model.release_set(edit self, project: Int, stage: ModelStage) {
  for i in @waiting_set(project) { @loans[i].stage = stage }
}

// Puts `loan` in the place of loan `i`, as a volume that she has in her hands.
fn Model.run(edit self, i: Int, loan: ModelLoan) {
  @loans[i].stage = :canceled  // so that it isn't in its own way
  need(not @is_sealed(@owner(loan), loan.volume) and @is_free(loan))
  same_volume = @current().filter(it => @owner(it) == @owner(loan) and it.volume == loan.volume)
  need(not same_volume.any(it => it.stage is :out or share_a_day(it, loan)))
  @loans[i] = loan
}

fn Model.close(edit self, i: Int, stage: ModelStage) {
  need(@loans[i].stage is :out)
  @loans[i].stage = stage
  @daybook.push((:closed(i), @today))
}

fn Model.withdraw(edit self, volume: Int, copy_index: Int) {
  need(not @is_out(volume, copy_index))
  @set_in_service(volume, copy_index, false)
}

fn Model.set_in_service(edit self, volume: Int, copy_index: Int, is_in_service: Bool) {
  var changed = @volume(volume)
  need(copy_index < changed.in_service.size)
  changed.in_service[copy_index] = is_in_service
  @volumes[volume] = changed
}

// ## The line

fn Model.ask(edit self, request: ModelRequest) {
  need(request.earliest <= request.latest <= min(request.earliest + 84, @today + 730))
  need(@with_spare_copies().accepts(by_hand(request, request.earliest)))
  (owner, projects) = (@asker(request), copy @projects)
  @line.retain(it => {
    is_same = if request.is_set {
      it.project == request.project
    } else {
      it.volumes == request.volumes
    }

    not (projects[it.project].owner == owner and it.is_set == request.is_set and is_same)
  })

  need(@line.count(it => @asker(it) == owner) < 10)
  @line.push(request)
}

// The same library, but with a copy of each volume that's always free.
pub fn Model.with_spare_copies(self) -> Model {
  var roomy = copy self
  for number in @volumes.keys() {
    roomy.volumes[number] = ModelVolume {
      ..@volume(number),
      in_service: @volume(number).in_service + [true],
    }
  }

  roomy
}

// The same library, but with every seal lifted.
pub fn Model.without_seals(self) -> Model {
  Model { ..self, projects: @projects.map(it => ModelProject { ..it, is_lifted: true }) }
}

// How she would book it herself, from that day.
pub fn by_hand(request: ModelRequest, first: Int) -> Action {
  if request.is_set {
    return :book_set(request.project, request.volumes, first, request.length)
  }

  :book(request.project, request.volumes[0], first, first + request.length - 1)
}

fn Model.serve(edit self, just_asked: ModelRequest? = none) {
  today = @today
  for request in @line.filter(it => it.latest < today) { @mail.push((@asker(request), :lapsed)) }
  @line.retain(it => today <= it.latest)
  loop {
    @move_bookings()
    (i, booking) = @next_in_line() else return
    request = @line.remove(i)
    @apply(booking) catch _ { panic("it was accepted") }
    if request != just_asked { @mail.push((@asker(request), :booked)) }
  }
}

fn Model.next_in_line(self) -> (Int, Action)? {
  for i, request in @line {
    if @disabled.has(@asker(request)) { continue }
    for first in request.earliest..=request.latest {
      if @accepts(by_hand(request, first)) { return (i, by_hand(request, first)) }
    }
  }

  none
}

fn Model.move_bookings(edit self) {
  for i in 0..@loans.size {
    loan = copy @loans[i]
    if @is_waiting(loan) and @has_lost_its_copy(loan) {
      @loans[i] = @on_free_copy(ModelLoan { ..loan, first: max(loan.first, @today) }) else loan
    }
  }
}

fn Model.has_lost_its_copy(self, loan: ModelLoan) -> Bool {
  on_copy = @loans.filter(it => (it.volume, it.copy_index) == (loan.volume, loan.copy_index))
  not @volume(loan.volume).in_service[loan.copy_index]
    or (loan.first <= @today and on_copy.any(it => @is_overdue(it)))
}

// ## Questions

pub fn Model.volume(self, number: Int) -> ModelVolume {
  @volumes.get(number) else panic("the model has no such volume")
}

pub fn Model.owner(self, loan: ModelLoan) -> Int { @projects[loan.project].owner }

pub fn Model.asker(self, request: ModelRequest) -> Int { @projects[request.project].owner }

pub fn Model.is_sealed(self, owner: Int, volume: Int) -> Bool {
  @volume(volume).translations.any(subject => @projects.has(ModelProject { owner, subject }))
}

pub fn Model.loans_where(self, is_wanted: fn(ModelLoan) -> Bool) -> List<Int> {
  List.filled_by(@loans.size, i => i).filter(i => is_wanted(@loans[i]))
}

pub fn Model.waiting_set(self, project: Int) -> List<Int> {
  @loans_where(it => it.project == project and it.is_in_set and @is_waiting(it))
}

pub fn Model.is_waiting(self, loan: ModelLoan) -> Bool {
  loan.stage is :booked and @today <= loan.last
}

pub fn Model.is_overdue(self, loan: ModelLoan) -> Bool { loan.stage is :out and loan.last < @today }

pub fn Model.is_current(self, loan: ModelLoan) -> Bool { loan.stage is :out or @is_waiting(loan) }

// Whether that copy is in, and could be handed over for booking `i` if she had returned her own.
pub fn Model.waits_for_her_copy(self, i: Int, copy_index: Int) -> Bool {
  loan = @loans[i]
  hers =
    @loans_where(it => it.stage is :out and it.volume == loan.volume and @owner(it) == @owner(loan))
  var returned = copy self
  for other in hers { returned.loans[other].stage = :returned }
  not hers.is_empty()
    and not @is_out(loan.volume, copy_index)
    and returned.accepts(:hand_over(i, copy_index))
}

pub fn Model.day_of(self, event: Event) -> Int? { @daybook.first_where(it => it.0 == event)?.1 }

pub fn Model.is_translation_for(self, project: Int, volume: Int) -> Bool {
  @volume(volume).translations.has(@projects[project].subject)
}

// The loans in a project's account, before and after its seal was lifted.
pub fn Model.account(self, project: Int) -> (List<Int>, List<Int>) {
  var before = List<Int>(), after = List<Int>(), is_lifted = false
  for (event, _) in @daybook {
    if event == :lifted(project) { is_lifted = true }
    :handed(i) = event else continue
    loan = @loans[i]
    if @owner(loan) != @projects[project].owner { continue }
    is_of_interest =
      @is_translation_for(project, loan.volume) or @is_corrected_for(project, loan.volume)
    if loan.project != project and not is_of_interest { continue }
    if is_lifted { after.push(i) } else { before.push(i) }
  }

  (before, after)
}

// The corrections in a project's account, each with its day.
pub fn Model.corrections(self, project: Int) -> List<(ModelCorrection, Int)> {
  ModelProject { owner, subject, .. } = @projects[project]
  ever_had = @loans
    .filter(it => @owner(it) == owner and it.stage is :out | :returned | :lost)
    .map(it => it.volume)
  var listed = List<(ModelCorrection, Int)>(), is_begun = false, had_so_far = List<Int>()
  for (event, day) in @daybook {
    if event == :begun(project) { is_begun = true }
    if event is :handed(i) and @owner(@loans[i]) == owner { had_so_far.push(@loans[i].volume) }
    :corrected(about, what) = event else continue
    is_listed = match what {
      :renamed => is_begun
      :added(volume) | :taken_off(volume) =>
        had_so_far.has(volume) or (is_begun and ever_had.has(volume))
    }

    if about == subject and is_listed { listed.push((what, day)) }
  }

  listed
}

pub fn Model.is_corrected_for(self, project: Int, volume: Int) -> Bool {
  @corrections(project).any(((what, _)) => what == :added(volume) or what == :taken_off(volume))
}

fn Model.current(self) -> List<ModelLoan> { @loans.filter(it => @is_current(it)) }

fn Model.is_out(self, volume: Int, copy_index: Int) -> Bool {
  @loans.any(it => it.stage is :out and (it.volume, it.copy_index) == (volume, copy_index))
}

fn Model.is_free(self, loan: ModelLoan) -> Bool {
  on_copy = @current().filter(it => (it.volume, it.copy_index) == (loan.volume, loan.copy_index))
  @volume(loan.volume).in_service.get(loan.copy_index) == true
    and not on_copy.any(it => @is_overdue(it) or share_a_day(it, loan))
}

fn Model.on_free_copy(self, loan: ModelLoan) -> ModelLoan? {
  for copy_index in 0..@volume(loan.volume).in_service.size {
    if @is_free(ModelLoan { ..loan, copy_index }) { return ModelLoan { ..loan, copy_index } }
  }

  none
}

fn share_a_day(a: ModelLoan, b: ModelLoan) -> Bool { max(a.first, b.first) <= min(a.last, b.last) }
