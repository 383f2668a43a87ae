// A table of volumes, as a manual lists its parts.
import extra/data_table
import ../../share/shelfmarks { part_number }
import ../../src/catalog { Listing }
import ./wording { Sealed, describe_part, with_dots }

// With a `work_id`, each row says what its volume has of that work, and counts the other parts.
pub view PartsList(listings: List<Listing>, label: Str, empty: Str, work_id: Text? = none) {
  live columns = [
    data_table.column("number", "Part", sortable: false, width: 84),
    data_table.column("title", "Volume", sortable: false, width: 340, cell_class: "wrap card-top"),
    data_table.column("contains", "Contains", cell_class: "wrap", has_data: false),
    data_table.column("copies_in", "Copies", sortable: false, width: 120),
  ]
  live table = data_table.table(listings, it => "{it.number}", @columns)

  <data_table.Table table={@table} label={label} empty={empty} class="parts-list">
    view cell(listing, field) {
      match field {
        "number" => <span class="part-number">{part_number(listing.number)}</span>
        "title" => <VolumeName listing={listing}/>
        "contains" => <Contains listing={listing} work_id={work_id}/>
        else => if listing.is_sealed {
          <Sealed/>
        } else {
          <span class="stock" class.muted={listing.copies_in == 0}>
            "{listing.copies_in} of {listing.copy_count} in"
          </span>
        }
      }
    }
  </data_table.Table>
  if @table.page_count > 1 { <data_table.Footer table={@table}/> }
}

pub view VolumeName(listing: Listing) {
  <div class="two-lines">
    <a href="/volumes/{listing.number}"><cite>{listing.title}</cite></a>
    <small>{with_dots([listing.kind.label, listing.imprint])}</small>
  </div>
}

view Contains(listing: Listing, work_id: Text?) {
  live shown = listing.parts.filter(part => work_id is none or work_id == part.work_id)
  live others = listing.parts.size - @shown.size

  <div class="two-lines">
    for i, part in @shown key i {
      <span>
        if work_id is none { <cite>"{part.title}: "</cite> }
        {with_dots([describe_part(part), part.extent])}
      </span>
    }
    if listing.tool_for is some(language) { <span>"A tool for {language.label()}"</span> }
    if @others > 0 {
      <small>"and {@others.with_noun("other part", "other parts")}"</small>
    }
  </div>
}
