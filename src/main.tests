// Scenes run the real main on a simulated network, disk and clock.
import server/members
import server/scenarios
import ./helpers { joined, signed_in }  // so that stet eval has `joined`
import ./holdings { Work }
import ./projects
import ./roles { Role }
import ./seal { Project }

// An earlier release saved a project with no address.
fn save_older_project() {
  with saved_state.Store = database.open(state.store_options) {
    members.add_admin_from_env_with(
      "ADMIN_EMAIL",
      "ADMIN_PASSWORD",
      database,
      Role.admin.rank(),
      (draft, admin) => {
        draft.state.works.insert("bovary", Work {
          author: "Flaubert",
          title: "Madame Bovary",
          language: :french,
        })

        project = Project {
          name: "Emma",
          work_id: "bovary",
          language: :english,
          begun_at: draft.tx.now,
        }

        draft.state.projects.insert("emma", private_rows.Private(admin.id, project))
      },
    )
  }
}

fn start_on_older_data() -> u8 {
  save_older_project() catch e { panic("couldn't save the project: {e}") }
  main()
}

test "a project that an earlier release saved shows its translator's address" with scenarios {
  settings: [Str] = ["ADMIN_EMAIL=admin@example.com", "ADMIN_PASSWORD=a-password"]
  scenarios.run(start_on_older_data, settings: settings, () => {
    expect signed_in("admin").send(Server.projects.one("emma")).address == "admin@example.com"
  })
}
