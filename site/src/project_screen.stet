// One project: its seal, and what the catalog has for it.
import editing { Draft }
import icons { Icon }
import locale
import widgets/dialog
import ../../share/loan_status { phase_of }
import ../../src/loans { ListedLoan, Recall }
import ../../src/projects { Summary }
import ../../src/requests
import ./layout { Field, Shell }
import ./parts_list { PartsList }
import ./project_loans { ProjectLoans }
import ./request_table { ProjectRequests }
import ./wording { Subject, describe_days }

view ProjectScreen(id: Text) at "/projects/{id}" in Shell {
  live project = await Server.projects.one(id)
  live bench = await Server.projects.bench(id)
  live loan_list = await Server.loans.of_project(id)
  live recalls = await Server.loans.recalled_by(id)
  live requests = await Server.requests.of_project(id)
  var is_renaming = false

  <title>{@project.name}</title>
  <header>
    <hgroup>
      <p class="eyebrow">
        "{@project.translator} "
        <span class="address">"({@project.address})"</span>
        " · begun {locale.date(@project.begun)}"
      </p>
      <h1>{@project.name}</h1>
      <Subject project={@project}/>
    </hgroup>
    if @project.is_mine {
      <button class="ghost" on.click={@is_renaming = true}>"Rename"</button>
    }
    <a class="button" href="/projects/{id}/account">
      <Icon name={icons.printer}/>"Account of borrowing"
    </a>
  </header>
  if @is_renaming {
    <RenameDialog project={@project} on.close={@is_renaming = false}/>
  }
  if not @recalls.is_empty() { <RecallWarning project={@project} recalls={@recalls}/> }
  <div class="panels">
    <SealPanel project={@project} volume_count={@bench.translations.size} loans={@loan_list.loans}/>
    if not @bench.translations.is_empty() {
      <SetPanel project={@project} loans={@loan_list.loans}/>
    }
  </div>
  <ProjectLoans list={@loan_list}/>
  if not @requests.is_empty() { <ProjectRequests requests={@requests}/> }
  <section class="ruled" id="tools">
    <header><h2>"Sources and tools"</h2></header>
    <PartsList
      listings={@bench.tools}
      label="Sources and tools"
      work_id={@project.work_id}
      empty="The library has nothing else for this work yet."
    />
  </section>
  <section class="ruled" id="translations">
    <header><h2>"Earlier translations into {@project.language.label()}"</h2></header>
    <PartsList
      listings={@bench.translations}
      label="Earlier translations"
      work_id={@project.work_id}
      empty="The library has none."
    />
  </section>
}

view RecallWarning(project: Summary, recalls: List<Recall>) {
  live count = recalls.size.with_noun("volume", "volumes")
  live them = if recalls.size == 1 { "it" } else { "them" }

  <div class="alert danger recall" role="alert">
    <div>
      <strong>
        if project.is_mine {
          "You have {@count} out that this project seals. Please return {@them} unread."
        } else {
          "{project.translator} has {@count} out that this project seals, and should return {@them} unread."
        }
      </strong>
      <ul>
        for recall in recalls {
          <li>
            <cite>{recall.title}</cite> " " <span class="part-number">{recall.shelfmark}</span>
          </li>
        }
      </ul>
    </div>
  </div>
}

view SealPanel(project: Summary, volume_count: Int, loans: List<ListedLoan>) {
  var is_asking = false

  action answer(is_sure: Bool) {
    skip if running

    @is_asking = false
    if is_sure { await Server.projects.lift_seal(project.id) }
  }

  <div class="card panel seal-panel" class.taped={project.lifted is none}>
    if project.lifted is some(lifted) {
      <Icon name={icons.lock_open}/>
      <div>
        <h2>"Seal lifted"</h2>
        <p>
          "The draft was declared finished on {locale.date(lifted.date, :long)}, at {locale.time(lifted.time)} {lifted.offset}. That date is permanent."
        </p>
      </div>
    } else {
      <Icon name={icons.lock}/>
      <div>
        <h2>"Sealed while drafting"</h2>
        <p>
          "{volume_count.with_noun("volume is", "volumes are")} held back until "
          if project.is_mine {
            "you lift the seal."
          } else {
            "{project.translator} lifts the seal."
          }
        </p>
      </div>
      if project.is_mine {
        <button disabled={answer.running} on.click={@is_asking = true}>"Lift the seal"</button>
      }
    }
  </div>
  if @is_asking and project.lifted is none {
    <LiftDialog loans={loans} on.answer={answer(value)}/>
  }
}

// This isn't a `dialog.confirm`, whose words would stay as they were if a copy were lost meanwhile.
view LiftDialog(loans: List<ListedLoan>, on.answer: Bool) {
  live without_copy = loans.filter(it => it.is_in_set and it.statuses.has(:no_copy))

  <dialog.AlertDialog aria-label="Lift the seal?" on.close={on.answer(false)}>
    <h2>"Lift the seal?"</h2>
    <p>
      "This records that your draft is finished, as of now. The date can never be changed, and the seal can’t be put back."
    </p>
    if not @without_copy.is_empty() {
      <div class="alert warning" role="alert">
        <div class="two-lines">
          <strong>"Your set has no copy of"</strong>
          for loan in @without_copy { <cite>{loan.title}</cite> }
        </div>
      </div>
    }
    <footer>
      <button type="button" on.click={on.answer(false)}>"Keep it sealed"</button>
      <button class="primary" on.click={on.answer(true)}>"My draft is finished"</button>
    </footer>
  </dialog.AlertDialog>
}

view SetPanel(project: Summary, loans: List<ListedLoan>) {
  live waiting = loans.filter(it => it.is_in_set and phase_of(it.statuses) is :booked)
  live out = loans.count(it => it.is_in_set and phase_of(it.statuses) is :out)

  <div class="card panel">
    <Icon name={icons.calendar_range}/>
    <div>
      <h2>"Comparison weeks"</h2>
      <p>
        if @waiting.first() is some(first) {
          "{@waiting.size.with_noun("volume is", "volumes are")} booked for {describe_days(first.days)}."
        } else if @out > 0 {
          "{@out.with_noun("volume is", "volumes are")} out for comparison."
        } else {
          "No set of earlier translations is booked."
        }
      </p>
    </div>
    if project.is_mine {
      <a class="button" href="/projects/{project.id}/comparison">
        if @waiting.is_empty() { "Book the set" } else { "Change the set" }
      </a>
    }
  </div>
}

view RenameDialog(project: Summary, on.close) {
  var draft = Draft.of(project.name)

  <dialog.Dialog aria-label="Rename the project" on.close={on.close()}>
    <form
      edits={edit @draft}
      key={project.id}
      on.submit={
        await Server.projects.rename(project.id, form)
        on.close()
      }
    >
      <Field label="Project name" value={edit @draft} required/>
      <footer>
        <button class="primary">"Save"</button>
        <button type="button" on.click={on.close()}>"Cancel"</button>
      </footer>
    </form>
  </dialog.Dialog>
}
