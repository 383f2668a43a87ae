import test_tabs { css }
import server/scenarios { wait }
import ./helpers {
  Translator, find_translation_in, hand, march, play, promised, stocked, translator,
}
import ./loans

with scenarios

fn renewed(who: Translator, id: Str, last: Int) {
  who.client.send(Server.renewal.renew(id, march(last)))
}

test "she renews for four weeks, or up to the day before someone else's booking" with test_tabs {
  play(() => {
    (librarian, ann, bo) = (stocked(), translator("ann"), translator("bo"))
    for number in [1, 2, 11] { hand(librarian, ann.book(number, 1, 5)) }
    _ = (bo.book(2, 12, 20), bo.book(11, 6, 20))
    tab = ann.client.open_tab("/projects/{ann.project_id}")
    expect tab.texts(css("#loans td button")) == ["Renew to Mar 29", "Renew to Mar 11"]
    tab.click("Renew Lire Madame Bovary")
    expect promised(librarian, 2) == [(0, 1, 11), (0, 12, 20)]
    expect tab.texts(css("#loans td button")) == ["Renew to Mar 29"]
  })
}

test "a renewal is refused if it isn't hers, isn't out, is too long, or takes someone's days" {
  play(() => {
    (librarian, ann, bo) = (stocked(), translator("ann"), translator("bo"))
    id = ann.book(2, 1, 5)
    expect renewed(ann, id, 9) fails e and e.message.contains("that's out")
    hand(librarian, id)
    expect renewed(bo, id, 9) fails e and e.kind is :not_found
    expect renewed(ann, id, each(-5, 5)) fails e and e.message.contains("already runs")
    expect renewed(ann, id, 30) fails e and e.message.contains("four weeks")
    _ = bo.book(2, 9, 12)
    expect renewed(ann, id, 9) fails e and e.message.contains("promised to someone")
  })
}

test "a renewal stops short of her own booking of another copy" {
  play(() => {
    (librarian, ann, bo) = (stocked(), translator("ann"), translator("bo"))
    id = ann.book(1, 1, 5)
    hand(librarian, id)
    _ = (bo.book(1, 20, 29), ann.book(1, 10, 25))
    expect promised(librarian, 1) == [(0, 1, 5), (0, 20, 29), (1, 10, 25)]
    expect renewed(ann, id, 10) fails e and e.message.contains("Another copy is booked")
    expect ann.client.send(Server.loans.of_project(ann.project_id)).loans[0].renewable_until
      == march(9)
    renewed(ann, id, 9)
  })
}

test "a volume that's sealed or overdue can't be renewed" {
  play(() => {
    (librarian, ann) = (stocked(), translator("ann"))
    (late, sealed) = (ann.book(1, 1, 1), ann.book(2, 1, 5))
    for id in [copy late, copy sealed] { hand(librarian, id) }
    find_translation_in(librarian, 2)
    wait(24h)
    expect renewed(ann, late, 9) fails e and e.message.contains("overdue")
    expect renewed(ann, sealed, 9) fails e and e.message.contains("become sealed")
    expect ann.client.send(Server.loans.of_project(ann.project_id)).loans
      .all(it => it.renewable_until is none)
  })
}
