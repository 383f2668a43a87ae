// The catalog's table of contents, and its search.
import calls
import ../../src/account
import ../../src/catalog { Chapter, SearchWords }
import ../../src/samples
import ./layout { Shell }
import ./parts_list { PartsList }
import ./work_dialog { NewWorkDialog }

view CatalogScreen(edit search: Text = "") at "/catalog" in Shell {
  live chapters = await Server.catalog.contents()
  live is_librarian = await Server.account.is_librarian()
  var is_adding_work = false

  <title>"Catalog"</title>
  <header>
    <hgroup><p class="eyebrow">"Workshop manual"</p><h1>"Catalog"</h1></hgroup>
    if @is_librarian {
      <button on.click={@is_adding_work = true}>"Add a work"</button>
      <a class="button primary" href="/cataloging">"Enter a volume"</a>
    }
  </header>
  if @is_adding_work { <NewWorkDialog on.close={@is_adding_work = false}/> }
  if @chapters.is_empty() {
    <div class="empty">
      <p>"Nothing has been cataloged yet."</p>
      if @is_librarian {
        <button on.click={await Server.samples.load()}>"Load the sample holdings"</button>
      }
    </div>
  } else {
    <input
      type="search"
      aria-label="Search the catalog"
      placeholder="Title, author, translator or part number"
      value={edit @search}
    />
    if @search.is_blank() {
      <div class="contents">
        for chapter in @chapters { <ChapterContents chapter={chapter}/> }
      </div>
    } else if SearchWords.of(@search) is some(words) {
      <SearchResults words={words}/>
    } else {
      <p class="danger" role="status">"Keep the search to 500 characters."</p>
    }
  }
}

view ChapterContents(chapter: Chapter) {
  <section>
    <h2>
      <a href="/catalog/{chapter.language.name}">
        <span class="tab-number">"{chapter.number}"</span>{chapter.language.label()}
      </a>
    </h2>
    <ol>
      for section in chapter.sections key section.work?.id {
        <li>
          <a href="/catalog/{chapter.language.name}#section-{section.number}">
            <span class="part-number">{section.number}</span>
            if section.work is some(listed) {
              <span><cite>{listed.work.title}</cite><small>" {listed.work.author}"</small></span>
            } else {
              <span>"Dictionaries and tools"</span>
            }
            <span class="leader"></span>
            <span class="part-number">
              {section.volume_numbers.size.with_noun("vol.", "vols.")}
            </span>
          </a>
        </li>
      }
    </ol>
  </section>
}

view SearchResults(words: SearchWords) {
  live latest = Server.catalog.search(words)
  live found = calls.keep_previous(@latest)

  if @found.value is some(listings) {
    <PartsList listings={listings} label="Search results" empty="No volume matches that."/>
  }
}
