import calls { Edit, Seen }
import json
import server/access_test { Customer }
import server/request_search
import server/scenarios { TestClient, anonymous }
import server/two_worlds
import ./booking
import ./comparison { BookedSet }
import ./copies
import ./helpers {
  begun, book_set, booked_set_of, hand, invited, joined, march, play, signed_in, stocked,
  translator, work_id,
}
import ./holdings { Title }
import ./loans
import ./people
import ./projects
import ./renewal
import ./requests
import ./walk_up

// This fails if a user can see or change what's another's, or use what's only for staff. It finds
// each export by itself. What's meant to be shared is listed here.
test "each route keeps users apart" with scenarios {
  set_time_limit(5m)
  access_test.run(play_with_spare_anthology, set_up_users, [
    :shared("/_calls/account/join"),
    :shared("/_calls/reset/*"),
    :shared("/_calls/catalog/*"),
    :shared("/_calls/works/list"),
    :shared_input("/_calls/projects/begin", "name"),  // Two projects may have the same name.
  ])
}

// The test above lets a `:shared` route send anything. This one plays a scene twice, changing only
// a secret, and fails if any route then sends an outsider something different. The tests after
// it do the same for her projects, her loans, her seal and her place in line.
test "only staff can tell what a member's email address is" with scenarios {
  set_time_limit(5m)
  two_worlds.run(play, worlds => {
    (admin, (bo, _)) = (signed_in("admin"), invited("bo"))
    _ = worlds.secretly_either(
      owner: admin,
      outsiders: [copy bo, anonymous()],
      () => admin.post_call(Server.people.invite("Ann", "ann@example.com", :member)),
      () => admin.post_call(Server.people.invite("Ann", "amy@example.com", :member)),
    )

    guess_at(bo, "no-such-project", ["Emma"], [none])
  })
}

// two_worlds can't make up a set or a name that matches hers, so an outsider sends those here. Each
// guess is right in only one world, and the replies have to be the same in both.
fn guess_at(outsider: TestClient, project_id: Str, names: [Title], sets: [BookedSet?]) {
  for name in names {
    _ = outsider.post_call(Server.projects.rename(project_id, Edit.of(name, "Mine now")))
  }

  for set in sets {
    _ = outsider.post_call(Server.comparison.cancel(project_id, Seen.of(set)))
    _ = outsider.post_call(Server.comparison.book(project_id, Seen.of(set), [4], march(50), 1))
  }

  _ = outsider.post_call(Server.requests.ask_for_set(project_id, [4], 1, march(50), march(51)))
  _ = outsider.post_call(Server.walk_up.lend("0010-A", project_id, march(9)))
}

test "an outsider can't tell that she has a project" with scenarios {
  set_time_limit(5m)
  two_worlds.run(play_stocked, worlds => {
    (ann, bo) = (joined("ann"), translator("bo"))
    bovary = work_id(ann, "Madame Bovary")
    reply = worlds.secretly(
      owner: ann,
      outsiders: [copy bo.client, anonymous()],
      () => ann.post_call(Server.projects.begin("Emma", bovary, :english)),
    )

    guess_at(bo.client, json.decode<Text>(reply.body), ["Emma", "Down"], [none])
  })
}

test "an outsider can't tell which of two people has booked a set" with scenarios {
  set_time_limit(5m)
  two_worlds.run(play_stocked, worlds => {
    (ann, cy, bo) = (translator("ann"), translator("cy"), translator("bo"))
    _ = worlds.secretly_either(
      owner: ann.client,
      outsiders: [copy bo.client, anonymous()],
      () => ann.client.post_call(
        Server.comparison.book(ann.project_id, Seen.of(none), [3, 4], march(1), 2)
      ),
      () => cy.client.post_call(
        Server.comparison.book(cy.project_id, Seen.of(none), [3, 4], march(1), 2)
      ),
    )

    guess_at(bo.client, ann.project_id, ["My Madame Bovary"], [none])
  })
}

test "an outsider can't tell what she's translating" with scenarios {
  set_time_limit(5m)
  two_worlds.run(play_stocked, worlds => {
    (ann, bo) = (joined("ann"), joined("bo"))
    _ = begun(bo, "Madame Bovary")
    (bovary, inferno) = (work_id(ann, "Madame Bovary"), work_id(ann, "Inferno"))
    reply = worlds.secretly_either(
      owner: ann,
      outsiders: [copy bo, anonymous()],
      () => ann.post_call(Server.projects.begin("Emma", bovary, :english)),
      () => ann.post_call(Server.projects.begin("Down", inferno, :german)),
    )

    guess_at(bo, json.decode<Text>(reply.body), ["Emma", "Down"], [none])
  })
}

test "an outsider can see that a copy is taken, but not who has it or what for" with scenarios {
  set_time_limit(5m)
  two_worlds.run(play_stocked, worlds => {
    (ann, cy, bo) = (translator("ann"), translator("cy", "Inferno"), translator("bo"))
    _ = worlds.secretly_either(
      owner: ann.client,
      outsiders: [copy bo.client, anonymous()],
      () => ann.client.post_call(Server.booking.book(10, ann.project_id, march(1), march(9))),
      () => cy.client.post_call(Server.booking.book(10, cy.project_id, march(1), march(9))),
    )

    guess_at(bo.client, ann.project_id, ["My Madame Bovary"], [none])
    _ = bo.book(10, 1, 9)
    book_set(bo, 1)
    bo.client.send(Server.comparison.cancel(bo.project_id, Seen.of(booked_set_of(bo))))
  })
}

test "an outsider can't tell to whom a copy was lent at the desk" with scenarios {
  set_time_limit(5m)
  two_worlds.run(play_stocked, worlds => {
    (ann, cy, bo) = (translator("ann"), translator("cy", "Inferno"), translator("bo"))
    admin = signed_in("admin")
    _ = worlds.secretly_either(
      owner: admin,
      outsiders: [copy bo.client, anonymous()],
      () => admin.post_call(Server.walk_up.lend("0010-A", ann.project_id, march(9))),
      () => admin.post_call(Server.walk_up.lend("0010-A", cy.project_id, march(9))),
    )

    guess_at(bo.client, ann.project_id, ["My Madame Bovary"], [none])
  })
}

test "an outsider can't tell that she has lifted her seal" with scenarios {
  set_time_limit(5m)
  two_worlds.run(play_stocked, worlds => {
    (ann, bo) = (translator("ann"), translator("bo"))
    book_set(ann, 1)
    set = booked_set_of(ann)
    _ = worlds.secretly_either(
      owner: ann.client,
      outsiders: [copy bo.client, anonymous()],
      () => ann.client.post_call(Server.projects.lift_seal(ann.project_id)),
      () => ann.client.post_call(
        Server.projects.rename(ann.project_id, Edit.of("My Madame Bovary", "Emma"))
      ),
    )

    guess_at(bo.client, ann.project_id, ["My Madame Bovary", "Emma"], [none, set])
    expect book_set(bo, 1) fails _
  })
}

test "an outsider can't tell that she's in line" with scenarios {
  set_time_limit(5m)
  kind = each(0, 1)
  two_worlds.run(play_stocked, worlds => {
    (ann, cy, bo) = (translator("ann"), translator("cy"), translator("bo"))
    _ = cy.book(2, 1, 28)
    book_set(cy, 1, volumes: [3])
    request = [
      Server.requests.ask_for_volume(ann.project_id, 2, 7, march(1), march(20)),
      Server.requests.ask_for_set(ann.project_id, [3, 4], 1, march(1), march(8)),
    ][kind]
    _ = worlds.secretly(
      owner: ann.client,
      outsiders: [copy bo.client, anonymous()],
      () => ann.client.post_call(request),
    )

    id = ann.client.send(Server.requests.of_project(ann.project_id)).first()?.id
      else "no-such-request"
    _ = bo.client.post_call(Server.requests.cancel(id))
    guess_at(bo.client, ann.project_id, ["My Madame Bovary"], [none])
    _ = bo.client.send(Server.requests.ask_for_volume(bo.project_id, 2, 7, march(1), march(20)))
  })
}

// This sends generated requests, moves the clock and restarts the server.
test "no request breaks a rule, or panics" (seed: request_search.Seed) with scenarios {
  set_time_limit(10m)
  request_search.run(play_stocked, seed, set_up_users)
}

// List what a lower role may use after `except`, so that a route that's added later is refused too.
const only_for_admins = """
  /_calls/people/* except /_calls/people/list /_calls/people/invite /_calls/people/withdraw
  /_calls/people/set_disabled
  """

fn play_stocked(scene: fn()) {
  play(() => {
    _ = stocked()
    scene()
  })
}

// The test books the same set for both users, so each needs a copy of its volumes.
fn play_with_spare_anthology(scene: fn()) {
  play(() => {
    stocked().send(Server.copies.add(6))
    scene()
  })
}

// This is called for each of two users, on one server. If the test can't make an export work, it
// prints a line to add here, and a release waits for that.
fn set_up_users(name: Str) -> Customer {
  (user, signed_out, admin) = (joined(name), joined("old-{name}"), signed_in("admin"))
  expect signed_out.post("/_calls/sign_out", "").status() == 204
  ((clerk, _), (leaver, leaver_id)) =
    (invited("clerk-{name}", :staff), invited("left-{name}", :staff))
  project_id =
    user.send(Server.projects.begin("{name}'s Emma", work_id(user, "Madame Bovary"), :english))
  _ = user.send(Server.booking.book(1, project_id, march(1), march(9)))
  user.send(Server.comparison.book(project_id, Seen.of(none), [4], march(1), 1))
  loan_id = user.send(Server.booking.book(19, project_id, march(1), march(2)))
  hand(
    admin,
    loan_id,
    user.send(Server.loans.of_project(project_id)).loans.last()?.copy_index else 0,
  )
  user.send(Server.renewal.renew(loan_id, march(3)))

  shelfmark = if name == access_test.names[0] { "0012-A" } else { "0012-B" }
  _ = admin.send(Server.walk_up.lend(shelfmark, project_id, march(9)))

  _ = admin.send(Server.copies.withdraw(11, 0))  // so that her request has to wait
  _ = user.send(Server.requests.ask_for_volume(project_id, 11, 2, march(1), march(3)))
  _ = user.send(Server.requests.ask_for_set(project_id, [4], 1, march(8), march(9)))
  Customer {
    people: [user],
    staff: [copy admin, copy clerk],  // They may see every user's data.
    staff_only: [
      "/_calls/cataloging/*", "/_calls/copies/*", "/_calls/desk/*", "/_calls/loans/current",
      "/_calls/people/*", "/_calls/projects/everyones", "/_calls/requests/everyones",
      "/_calls/samples/*", "/_calls/walk_up/*", "/_calls/works/add", "/_calls/works/update",
    ],
    refused: [(signed_out, "/_calls/account/my_name"), (clerk, only_for_admins)],
    leavers: [(leaver, admin.new_call(Server.people.set_disabled(leaver_id, true)))],
  }
}
