// Where a librarian lends a copy that a translator has brought to the desk.
import locale
import time { Date }
import widgets/combobox
import widgets/dialog
import widgets/toasts
import ../../share/policy { usual_loan_days }
import ../../src/projects
import ../../src/walk_up
import ./layout { Field }
import ./pickers { project_options }

pub view LendDialog(today: Date, on.close) {
  var shelfmark = ""
  var search = ""
  live lookup = Server.walk_up.look_up(@shelfmark)
  live everyones = Server.projects.everyones()

  fn lend(project_id: Text, last: Date) {
    lent = await Server.walk_up.lend(@shelfmark, project_id, last)
    toasts.show(
      "Lent {lent.shelfmark} to {lent.translator}, until {locale.date(last)}.",
      kind: :success,
    )

    await on.close()
  }

  <dialog.Dialog aria-label="Lend a copy" on.close={on.close()}>
    <h2>"Lend a copy"</h2>
    // allow(unchecked-edit): the last day is only a suggestion, and nothing is replaced.
    <form on.submit={await lend(form)}>
      <div>
        <Field label="Shelfmark" value={edit @shelfmark} required autocomplete="off"/>
        <p class="looked-up" role="status">
          match @lookup {
            some(:found(shelved)) => <cite>{shelved.title}</cite>
            some(:unknown(reason)) => <span class="muted">{reason}</span>
            none => {}
          }
        </p>
      </div>
      <label>
        "Project"
        <combobox.SearchableSelect
          name="project_id"
          options={@everyones.map(found => project_options(found, @search))}
          placeholder="Her name or email address"
          no_options="No project matches. She has to begin one first."
          on.search={@search = value}
          required
        />
      </label>
      <Field
        label="Last day"
        name="last"
        type="date"
        value={today.plus_days(usual_loan_days - 1)}
        required
      />
      <footer>
        <button class="primary">"Lend it"</button>
        <button type="button" on.click={on.close()}>"Cancel"</button>
      </footer>
    </form>
  </dialog.Dialog>
}
