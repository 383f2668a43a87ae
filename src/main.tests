// Scenes run the real main on a simulated network, disk and clock.
import server/scenarios
import ./helpers { joined, play, play_on_older_data, signed_in }  // so that stet eval has `joined`
import ./holdings { Work }
import ./projects
import ./seal { Project }
import ./state { Author, State }

// `stet eval src/main.stet` looks in this file for the way to start a scene.
fn play_for_eval(scene: fn()) { play(scene) }

// An earlier release saved a project with no address.
fn save_older_project(edit db: State, admin: Author) {
  db.works.insert("bovary", Work { author: "Flaubert", title: "Madame Bovary", language: :french })
  project = Project { name: "Emma", work_id: "bovary", language: :english, begun_at: admin.now }
  db.projects.insert("emma", private_rows.Private(admin.user_id, project))
}

test "a project that an earlier release saved shows its translator's address" with scenarios {
  play_on_older_data(save_older_project, () => {
    expect signed_in("admin").send(Server.projects.one("emma")).address == "admin@example.com"
  })
}
