// One volume: what it contains, and its copies.
import ../../share/shelfmarks { part_number }
import ../../src/account
import ../../src/catalog { Listing }
import ../../src/booking
import ../../src/projects
import ./borrow_panel { BorrowPanel }
import ./exploded_view { ExplodedView }
import ./layout { Shell }
import ./stock_controls { StockControls }
import ./wording { Sealed, describe_part, with_dots }

view VolumeScreen(number: Int) at "/volumes/{number}" in Shell {
  live listing = await Server.catalog.volume(number)
  live availability = await Server.booking.availability(number)
  live own_projects = await Server.projects.mine()
  live is_librarian = await Server.account.is_librarian()

  <title>{@listing.title}</title>
  <header>
    <hgroup>
      <p class="eyebrow">"Part {part_number(number)}"</p>
      <h1>{@listing.title}</h1>
      <p>{with_dots([@listing.kind.label, @listing.imprint])}</p>
    </hgroup>
    if @is_librarian {
      <a class="button" href="/cataloging/{number}">"Correct the entry"</a>
    }
  </header>
  <div class="columns">
    <ExplodedView listing={@listing}/>
    <Contents listing={@listing}/>
  </div>
  <BorrowPanel
    key={number}
    listing={@listing}
    availability={@availability}
    own_projects={@own_projects}
  />
  if @is_librarian {
    <StockControls volume_number={number} shelf={@availability.shelf}/>
  }
}

view Contents(listing: Listing) {
  <section class="ruled">
    <header><h2>"Contains"</h2></header>
    <ol class="procedure">
      for i, part in listing.parts key i {
        <li>
          <div class="two-lines">
            <span><cite>{part.title}</cite><small>" {part.author}"</small></span>
            <span>{with_dots([describe_part(part), part.extent])}</span>
            if part.is_sealed { <Sealed/> }
          </div>
        </li>
      }
      if listing.parts.is_empty() and listing.tool_for is some(language) {
        <li>"A tool for {language.label()}"</li>
      }
    </ol>
    if not listing.note.is_blank() {
      <p class="note"><b>"Note"</b> {listing.note}</p>
    }
  </section>
}
