// Where a librarian adds a work, or corrects one.
import editing { Draft }
import widgets/dialog
import ../../src/holdings { Work }
import ../../src/works { ListedWork }
import ./layout { Field }
import ./pickers { LanguageOptions }

pub view NewWorkDialog(on.close) {
  var draft = Draft<Work>.blank()

  <dialog.Dialog aria-label="Add a work" on.close={on.close()}>
    <h2>"Add a work"</h2>
    <form
      edits={edit @draft}
      key={0}
      on.submit={
        _ = await Server.works.add(form)
        on.close()
      }
    >
      <WorkFields work={edit @draft} on.cancel={on.close()}/>
    </form>
  </dialog.Dialog>
}

pub view EditWorkDialog(listed: ListedWork, on.close) {
  var draft = Draft.of(listed.work)

  <dialog.Dialog aria-label="Correct a work" on.close={on.close()}>
    <h2>"Correct a work"</h2>
    <form
      edits={edit @draft}
      key={listed.id}
      on.submit={
        await Server.works.update(listed.id, form)
        on.close()
      }
    >
      <WorkFields work={edit @draft} on.cancel={on.close()}/>
    </form>
  </dialog.Dialog>
}

view WorkFields(edit work: Draft<Work>, on.cancel) {
  <Field label="Author, surname first" value={edit @work.author} required/>
  <Field label="Original title" value={edit @work.title} required/>
  <label>
    "Written in" <select value={edit @work.language} required><LanguageOptions/></select>
  </label>
  <Field label="Date" value={edit @work.written}/>
  <footer>
    <button class="primary">"Save"</button>
    <button type="button" on.click={on.cancel()}>"Cancel"</button>
  </footer>
}
