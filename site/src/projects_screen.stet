// A translator's projects, and the form that begins one. A librarian also sees everyone's.
import icons { Icon }
import locale
import router
import extra/data_table
import widgets/combobox
import widgets/dialog
import ../../src/account
import ../../src/projects { Summary }
import ../../src/works
import ./layout { Field, Shell }
import ./pickers { LanguageOptions, work_options }
import ./wording { Subject }

view ProjectsScreen() at "/projects" in Shell {
  live mine = await Server.projects.mine()
  live is_librarian = await Server.account.is_librarian()
  var is_beginning = false

  <title>"Projects"</title>
  <header>
    <hgroup><p class="eyebrow">"On the bench"</p><h1>"Projects"</h1></hgroup>
    <button class.primary={not @is_librarian} on.click={@is_beginning = true}>
      "Begin a project"
    </button>
  </header>
  if @is_beginning { <BeginDialog on.close={@is_beginning = false}/> }
  if @mine.is_empty() and not @is_librarian {
    <p class="empty">
      "Begin a project to borrow from the library. Only you and the librarians will see it."
    </p>
  }
  <div class="job-cards">
    for project in @mine { <JobCard project={project}/> }
  </div>
  if @is_librarian { <EveryonesProjects/> }
}

view JobCard(project: Summary) {
  <a
    class="card job-card"
    class.taped={project.lifted is none}
    href="/projects/{project.id}"
    aria-label={project.name}
  >
    <h2>{project.name}</h2>
    <Subject project={project}/>
    <SealBadge project={project}/>
  </a>
}

view SealBadge(project: Summary) {
  if project.lifted is some(lifted) {
    <span class="badge success">
      <Icon name={icons.lock_open}/>"Lifted {locale.date(lifted.date)}"
    </span>
  } else {
    <span class="badge warning">
      <Icon name={icons.lock}/>"Sealed since {locale.date(project.begun)}"
    </span>
  }
}

view EveryonesProjects() {
  live everyones = Server.projects.everyones()
  live columns = [
    data_table.column("name", "Project", cell_class: "wrap"),
    data_table.column("translator", "Translator", cell_class: "wrap", also_shows: ["address"]),
    data_table.column("work.title", "Work", cell_class: "wrap"),
    data_table.column("language", "Into"),
    data_table.column("begun", "Seal"),
  ]
  live table = data_table.table(@everyones, it => it.id, @columns)

  <data_table.DataTable
    table={@table}
    label="Everyone’s projects"
    empty="Nobody has begun a project yet."
  >
    view cell(project, field) {
      match field {
        "name" => <a class="row-link" href="/projects/{project.id}">{project.name}</a>
        "translator" => <div class="two-lines">
          <span>{project.translator}</span>
          <small class="address">{project.address}</small>
        </div>
        "work.title" => <cite>{project.work.title}</cite>
        "language" => "{project.language.label()}"
        else => <SealBadge project={project}/>
      }
    }
  </data_table.DataTable>
}

view BeginDialog(on.close) {
  live all_works = Server.works.list()
  var typed = ""

  <dialog.Dialog aria-label="Begin a project" on.close={on.close()}>
    <h2>"Begin a project"</h2>
    // allow(unchecked-edit): the works are only choices, and nothing is replaced.
    <form
      on.submit={
        id = await Server.projects.begin(form)
        router.push("/projects/{id}")
      }
    >
      <Field label="Project name" name="name" required autocomplete="off"/>
      <label>
        "Work"
        <combobox.SearchableSelect
          name="work_id"
          options={@all_works.map(found => work_options(found, @typed))}
          no_options="Ask a librarian to add it to the catalog."
          on.search={@typed = value}
          required
        />
      </label>
      <label>"Translating into" <select name="language" required><LanguageOptions/></select></label>
      <p class="note">
        <b>"Note"</b>
        "This seals the earlier translations into that language. You can rename a project, but its work and language stay."
      </p>
      <footer>
        <button class="primary">"Begin and seal"</button>
        <button type="button" on.click={on.close()}>"Cancel"</button>
      </footer>
    </form>
  </dialog.Dialog>
}
