// One chapter of the catalog, with a parts list for each of its works.
import ../../share/languages { Language }
import ../../src/account
import ../../src/catalog { Listing, Section }
import ./layout { Shell }
import ./parts_list { PartsList }
import ./work_dialog { EditWorkDialog }

view ChapterScreen(language: Language) at "/catalog/{language}" in Shell {
  live chapters = await Server.catalog.contents()
  live open = await Server.catalog.chapter(language)
  live is_librarian = await Server.account.is_librarian()
  var correcting_id: Text? = none

  // This looks in every chapter, since someone else may correct the work's language.
  live correcting = @chapters
    .flat_map(chapter => chapter.sections.filter_map(section => section.work))
    .first_where(listed => listed.id == @correcting_id)

  <title>"{language.label()} · Catalog"</title>
  <nav class="thumb-index" aria-label="Chapters">
    <a href="/catalog">"Contents"</a>
    for chapter in @chapters {
      <a
        href="/catalog/{chapter.language.name}"
        aria-current={if chapter.language == language { "page" }}
      >
        "{chapter.number} {chapter.language.label()}"
      </a>
    }
  </nav>
  <hgroup>
    <p class="eyebrow">"Chapter {@open.chapter.number}"</p><h1>{language.label()}</h1>
  </hgroup>
  if @correcting is some(listed) {
    <EditWorkDialog listed={listed} on.close={@correcting_id = none}/>
  }
  for section in @open.chapter.sections key section.work?.id {
    <CatalogSection
      section={section}
      may_edit={@is_librarian}
      listings={@open.listings.filter(it => section.volume_numbers.has(it.number))}
      on.correct={@correcting_id = value}
    />
  }
}

view CatalogSection(section: Section, listings: List<Listing>, may_edit: Bool, on.correct: Text) {
  <section class="ruled" id="section-{section.number}">
    <header>
      <h2>
        <span class="tab-number">{section.number}</span>
        {section.work?.work.title else "Dictionaries and tools"}
      </h2>
      if section.work is some(listed) {
        <p class="muted">
          {listed.work.author} if not listed.work.written.is_empty() { " · {listed.work.written}" }
        </p>
        if may_edit {
          <button
            class="small"
            aria-label="Correct {listed.work.title}"
            on.click={on.correct(listed.id)}
          >
            "Correct"
          </button>
        }
      }
    </header>
    <PartsList
      listings={listings}
      label="Section {section.number}"
      work_id={section.work?.id}
      empty="The library has no volume of this yet."
    />
  </section>
}
