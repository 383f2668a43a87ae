// A volume drawn taken apart, with a gathering of pages for each thing that it contains. The
// callouts match the numbered list beside it.
import ../../share/shelfmarks { part_number }
import ../../src/catalog { Listing }

// How far apart the pieces are drawn.
const pitch = 94

pub view ExplodedView(listing: Listing) {
  // A dictionary may list no parts, but it still has pages.
  live gatherings = max(1, listing.parts.size)
  live back = 30 + (@gatherings + 1) * pitch

  <figure class="exploded">
    <svg viewBox="0 0 {@back + 110} 250" role="img" aria-label="Exploded view of {listing.title}">
      <path class="axis" d="M4 150 H{@back + 106}"/>
      <Slab x={@back} thickness={4} class="board"/>
      for i in reverse 0..@gatherings {
        <Gathering
          x={30 + (i + 1) * pitch}
          number={i + 1}
          is_sealed={listing.parts.get(i)?.is_sealed else false}
        />
      }
      <Slab x={30} thickness={4} class="board"/>
      <path class="label" d="M44 118 l40 -19 v26 l-40 19 z"/>
    </svg>
    <figcaption>"Fig. {part_number(listing.number)}. Exploded view"</figcaption>
  </figure>
}

view Gathering(x: Int, number: Int, is_sealed: Bool) {
  <g class="gathering" class.sealed={is_sealed}>
    <Slab x={x} thickness={13}/>
    if is_sealed {
      <path class="tape" d="M{x} 166 l68 -32"/>
      <path class="tape stripes" d="M{x} 166 l68 -32"/>
    } else {
      for line in 0..7 {
        <path class="print" d="M{x + 12} {114 + line * 14} l44 -21"/>
      }
    }
    <path d="M{x + 50} 72 V36"/>
    <circle cx={x + 50} cy="22" r="13"/>
    <text x={x + 50} y="27">"{number}"</text>
  </g>
}

// A block that's seen from its front, its top and its fore edge.
view Slab(x: Int, thickness: Int, ...g) {
  <g ...>
    <path class="edge" d="M{x} 98 l68 -32 h{thickness} v136 h-{thickness} z"/>
    <path class="edge" d="M{x} 98 l68 -32 h{thickness} l-68 32 z"/>
    <path class="face" d="M{x} 98 l68 -32 v136 l-68 32 z"/>
  </g>
}
