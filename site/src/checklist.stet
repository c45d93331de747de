// What goes in a bag. The ticks are kept on this device, and the server doesn't know of them.
import json { Json }
import storage
import widgets/toasts
import ../../share/basket { Line }
import ../../share/staples { PackSize, Picture }
import ../../share/wording { plain_spaces, size_text }
import ../../src/shelf
import ./pictures { StaplePicture }

// A tick belongs to one size of a staple, so it doesn't carry over to the pack that replaces it.
data Entry { order_id: Text, staple_id: Text, size: PackSize, title: Text, picture: Picture }

// Every bag's, oldest first.
data Ticks { entries: List<Entry> = [] }
Ticks is Json

// That's ten of the fullest bags at once. Older ticks are for bags that have long been packed.
const max_ticks = 300

fn entry_for(order_id: Str, line: Line) -> Entry? {
  :bought(it) = line.outcome else return none
  Entry {
    order_id,
    staple_id: line.want.staple_id,
    size: it.packs.largest.size,
    title: "{line.label.name} {plain_spaces(size_text(it.packs.largest.size, line.measure))}",
    picture: line.label.picture,
  }
}

fn Ticks.set(edit self, entry: Entry, is_ticked: Bool) {
  @entries.retain(it => it != entry)
  if is_ticked { @entries.push(entry) }
  if @entries.size > max_ticks { _ = @entries.remove(0) }
}

pub view Checklist(order_id: Text, lines: [Line]) {
  live ticks = storage.slot("ticks", Ticks {})
  live ticked = @ticks.value.entries.filter(entry => entry.order_id == order_id)
  live entries = lines.filter_map(line => entry_for(order_id, line))

  fn set_tick(entry: Entry, is_ticked: Bool) { @ticks.change(it => it.set(entry, is_ticked)) }

  action sell_out(entry: Entry) {
    overlap if running

    await Server.shelf.set_sold_out(entry.staple_id, entry.size, true)
    if await toasts.show_with_button("{entry.title} is sold out, for every order.", "Undo") {
      await Server.shelf.set_sold_out(entry.staple_id, entry.size, false)
    }
  }

  for entry in @ticked if not @entries.has(entry) key entry {
    <div class="alert warning row take-out" role="alert">
      <span>"Take {entry.title} out of the bag."</span>
      <button
        class="small end"
        aria-label="I've taken out {entry.title}"
        on.click={set_tick(entry, false)}
      >
        "Done"
      </button>
    </div>
  }
  if @entries.is_empty() {
    <p class="empty">"Nothing on this list is in stock within its limit."</p>
  }
  <ul class="checklist">
    for entry in @entries key (entry.staple_id, entry.size) {
      <li>
        <label>
          <input type="checkbox" checked={@ticked.has(entry)} on.change={set_tick(entry, checked)}/>
          <StaplePicture picture={entry.picture}/>
          <strong>{entry.title}</strong>
        </label>
        <button class="small" aria-label="{entry.title} is sold out" on.click={sell_out(entry)}>
          "Sold out"
        </button>
      </li>
    }
  </ul>
}
