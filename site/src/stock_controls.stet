// A librarian's buttons for adding a copy, and for taking one out of service.
import widgets/dialog
import widgets/toasts
import ../../share/shelf { Shelf }
import ../../share/shelfmarks { shelfmark }
import ../../src/copies
import ../../src/loans { ListedLoan }

pub view StockControls(volume_number: Int, shelf: Shelf) {
  fn withdraw(copy_index: Int) {
    mark = shelfmark(volume_number, copy_index)
    if await dialog.confirm(
      "Withdraw {mark}?",
      detail: moving,
      accept: "Withdraw it",
      is_destructive: true,
    ) {
      report(mark, await Server.copies.withdraw(volume_number, copy_index))
    }
  }

  <section class="ruled">
    <header><h2>"Stock"</h2></header>
    <div class="row">
      <button on.click={await Server.copies.add(volume_number)}>"Add a copy"</button>
      for copy_index, standing in shelf.copies key copy_index {
        mark = shelfmark(volume_number, copy_index)
        if standing is :withdrawn {
          <button class="ghost" on.click={await Server.copies.restore(volume_number, copy_index)}>
            "Put {mark} back"
          </button>
        } else if standing is :on_shelf {
          <button class="ghost" on.click={await withdraw(copy_index)}>"Withdraw {mark}"</button>
        }
      }
    </div>
  </section>
}

pub view LostButton(loan: ListedLoan) {
  action record_lost(id: Text, mark: Text) {
    skip if running

    detail = "This ends the loan for good, and withdraws the copy. {moving}"
    if await dialog.confirm(
      "Record {mark} as lost?",
      detail: detail,
      accept: "It’s lost",
      is_destructive: true,
    ) {
      report(mark, await Server.copies.record_lost(id))
    }
  }

  <button
    class="ghost small"
    aria-label="{loan.title} is lost"
    on.click={record_lost(loan.id, loan.shelfmark)}
  >
    "Lost"
  </button>
}

const moving = "Its bookings move to another copy, if one is free."

fn report(mark: Str, bookings_left: Int) {
  if bookings_left == 0 { return toasts.show("{mark} is withdrawn.") }
  toasts.show(
    "{mark} is withdrawn, and {bookings_left.with_noun("booking is", "bookings are")} waiting for a copy.",
    kind: :warning,
    duration: 0s,
  )
}
