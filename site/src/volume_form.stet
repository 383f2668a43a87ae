// Where a librarian enters a volume, or corrects its entry.
import editing { Draft }
import icons { Icon }
import router
import widgets/combobox
import ../../src/cataloging { Entry, PartEntry }
import ../../src/holdings { Form, Kind }
import ../../src/works { ListedWork }
import ./layout { Field, Shell }
import ./pickers { LanguageOptions, work_options }

view NewVolumeScreen() at "/cataloging" in Shell {
  live all_works = await Server.works.list()
  var draft = Draft<Entry>.blank()

  <title>"Enter a volume"</title>
  <h1>"Enter a volume"</h1>
  <form
    edits={edit @draft}
    key={0}
    on.submit={
      number = await Server.cataloging.add(form)
      router.push("/volumes/{number}")
    }
  >
    <EntryFields entry={edit @draft} all_works={@all_works}/>
    <div class="slim">
      <Field label="Copies" name="copy_count" type="number" value="1" required/>
    </div>
    <footer>
      <button class="primary">"Add to the catalog"</button>
      <button type="button" on.click={router.push("/catalog")}>"Cancel"</button>
    </footer>
  </form>
}

view EditVolumeScreen(number: Int) at "/cataloging/{number}" in Shell {
  live entry = await Server.cataloging.entry(number)
  live all_works = await Server.works.list()
  var draft = Draft.of(@entry)

  <title>"Correct the entry"</title>
  <h1>"Correct the entry"</h1>
  <form
    edits={edit @draft}
    key={number}
    on.submit={
      await Server.cataloging.update(number, form)
      router.push("/volumes/{number}")
    }
  >
    <EntryFields entry={edit @draft} all_works={@all_works}/>
    <footer>
      <button class="primary">"Save"</button>
      <button type="button" on.click={router.push("/volumes/{number}")}>"Cancel"</button>
    </footer>
  </form>
}

view EntryFields(edit entry: Draft<Entry>, all_works: List<ListedWork>) {
  <div class="fields">
    <Field label="Title" value={edit @entry.title} required/>
    <Field label="Place, publisher and year" value={edit @entry.imprint}/>
    <label>
      "Kind"
      <select value={edit @entry.kind} required>
        <option value="">"Choose…"</option>
        for kind in Kind.all { <option value={kind.name}>{kind.label}</option> }
      </select>
    </label>
    <label>
      "Shelve with the tools for"
      <select value={edit @entry.tool_for}><LanguageOptions blank="No language"/></select>
    </label>
  </div>
  <label>"Note" <textarea value={edit @entry.note}></textarea></label>
  <section class="ruled">
    <header><h2>"Contains"</h2></header>
    <p class="muted">
      "List every translation, even a chapter in an anthology or an appendix. Seals go by this list."
    </p>
    for i, part in @entry.parts {
      <div class="card fields part" role="group" aria-label="Part {i + 1}">
        <PartFields part={edit @entry.parts[i]} all_works={all_works}/>
        <button
          type="button"
          class="ghost icon"
          aria-label="Remove part {i + 1}"
          on.click={_ = @entry.parts.remove(i)}
        >
          <Icon name={icons.trash_2}/>
        </button>
      </div>
    }
    <div>
      <button type="button" on.click={@entry.parts.add().id.set(Random.below(1 << 50))}>
        <Icon name={icons.plus}/>"Add a part"
      </button>
    </div>
  </section>
}

view PartFields(edit part: Draft<PartEntry>, all_works: List<ListedWork>) {
  var typed = ""
  live saved = work_options(all_works, "").first_where(it => @part.work_id.text() == it.value)

  <label>
    "Work"
    <combobox.SelectField
      value={edit @part.work_id}
      options={work_options(all_works, @typed)}
      saved={@saved}
      no_options="Add the work to the catalog first."
      on.search={@typed = value}
      required
    />
  </label>
  <label>
    "Printed as"
    <select value={edit @part.form} required>
      <option value="">"Choose…"</option>
      for choice in Form.all { <option value={choice.name}>{choice.name}</option> }
    </select>
  </label>
  <label>"In" <select value={edit @part.language} required><LanguageOptions/></select></label>
  <Field label="Translator or editor" value={edit @part.credit}/>
  <Field label="Extent, if not whole" value={edit @part.extent}/>
}
