// Plays generated weeks at the library, and checks after each step that nobody has been wronged.
import calls { CallError }
import server/scenarios { TestClient, wait }
import ../share/days { Days }
import ./booking { Translator, march, translator }
import ./comparison { book_set }
import ./desk { hand }
import ./loans { ListedLoan }
import ./main { play }
import ./samples { stocked }
import ./projects
import ./copies
import ./renewal

type Small = Int where 0 <= it <= 5

// A step picks its person, volume or loan by a Small, and counts its days from today.
type Step =
  | book(who: Small, volume: Small, start: Small, length: Small)
  | book_set(who: Small, start: Small)
  | lift(who: Small)
  | hand_over(loan: Small)
  | take_back(loan: Small)
  | renew(loan: Small)
  | cancel(loan: Small)
  | lose(loan: Small)
  | withdraw(volume: Small)
  | pass_days(count: Small)

const volumes = [1, 2, 3, 4, 4, 6]
const english_bovaries = [3, 4, 6]

data Library { librarian: TestClient, people: List<Translator> }

fn Library.loans(self) -> List<ListedLoan> { @librarian.send(Server.loans.current()).loans }

fn Library.take_step(self, step: Step) {
  today = days.days_from(march(0), @librarian.send(Server.loans.current()).today)
  match step {
    :book(who, volume, start, length) =>
      _ = @people[who % 3].book(volumes[volume], today + start, today + start + length)
    :book_set(who, start) => book_set(@people[who % 3], today + 2 * start, weeks: 1)
    :lift(who) =>
      @people[who % 3].client.send(Server.projects.lift_seal(@people[who % 3].project_id))
    :withdraw(volume) => _ = @librarian.send(Server.copies.withdraw(volumes[volume], 0))
    :pass_days(count) => wait(24h * count)
    :hand_over(pick) | :take_back(pick) | :renew(pick) | :cancel(pick) | :lose(pick) => {
      loans = @loans()
      if not loans.is_empty() { @act_on(loans[pick % loans.size], step) }
    }
  }
}

// The server has to accept just what the desk's screen offers.
fn Library.act_on(self, loan: ListedLoan, step: Step) {
  match step {
    :hand_over(_) =>
      expect (hand(@librarian, loan.id, loan.copy_index) fails _) == (loan.status != :ready)
    :renew(_) => if loan.renewable_until is some(last) {
      expect not (@librarian.send(Server.renewal.renew(loan.id, last)) fails _)
    }
    :take_back(_) => @librarian.send(Server.desk.take_back([loan.id]))
    :cancel(_) => @librarian.send(Server.booking.cancel(loan.id))
    else => _ = @librarian.send(Server.copies.record_lost(loan.id))
  }
}

fn Library.expect_no_harm(self) {
  for number in Set.of(volumes) {
    var promised = Set<(Int, Date)>()
    for promise in @librarian.send(Server.booking.availability(number)).shelf.promises {
      for day in promise.days.first.through(promise.days.last) {
        expect not promised.has((promise.copy_index, day))
        promised.add((promise.copy_index, day))
      }
    }
  }

  out = @loans().filter(it => it.status is :out | :overdue | :recalled)
  expect Set.of(out.map(it => it.shelfmark)).size == out.size
  for loan in out {
    is_lifted = @librarian.send(Server.projects.one(loan.project_id)).lifted is not none
    expect is_lifted or not english_bovaries.has(loan.volume_number)
  }
}

test "nobody is wronged, and a refusal disturbs nothing" (steps: List<Step>) with scenarios {
  set_time_limit(5m)
  play(() => {
    library = Library {
      librarian: stocked(),
      people: ["ann", "bo", "cy"].map(name => translator(name)),
    }

    // Nobody signs in again here, so this stops before their sessions would end.
    var days_passed = 0
    for step in steps {
      if step is :pass_days(count) { days_passed += count }
      if days_passed > 25 { break }
      before = library.loans()
      library.take_step(step) catch refusal {
        expect refusal.kind is :invalid and library.loans() == before
      }

      library.expect_no_harm()
    }
  })
}
