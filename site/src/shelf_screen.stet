// The shelf.
import ../../src/shelf
import ./layout { Shell }

view ShelfScreen() at "/" in Shell {
  live stock = await Server.shelf.list()

  <title>"Shelf"</title>
  <h1>"Shelf"</h1>
  if @stock.is_empty() { <p class="empty">"Nothing is on the shelf yet."</p> }
  <ul class="list">
    for id, staple in @stock key id { <li>{staple.label.name}</li> }
  </ul>
}
