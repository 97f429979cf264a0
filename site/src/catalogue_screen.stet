// The kinds of document that entries can name.
import ../../src/catalogue
import ./layout { Shell }

view CatalogueScreen() at "/" in Shell {
  live kinds = await Server.catalogue.list(:kind)

  <title>"Catalogue"</title>
  <h1>"Catalogue"</h1>
  <ul class="list">
    for kind in @kinds { <li>{kind.wording.name}</li> }
  </ul>
}
