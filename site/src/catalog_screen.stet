// The catalog's table of contents.
import ../../src/works
import ./layout { Shell }

view CatalogScreen() at "/" in Shell {
  live listed = await Server.works.list()

  <title>"Catalog"</title>
  <h1>"Catalog"</h1>
  <ul class="list">
    for entry in @listed { <li>"{entry.work.author}: {entry.work.title}"</li> }
  </ul>
}
