// What goes in a bag. The ticks are only a help while packing, and aren't saved.
import widgets/toasts
import ../../share/basket { Line }
import ../../share/staples { PackSize, Picture }
import ../../share/wording { size_text }
import ../../src/shelf
import ./pictures { StaplePicture }

// A tick belongs to one size of a staple, so it doesn't carry over to the pack that replaces it.
data Entry { staple_id: Text, size: PackSize, title: Text, picture: Picture }

fn entry_for(line: Line) -> Entry? {
  :bought(it) = line.outcome else return none
  title: Text = "{line.label.name} {size_text(it.size, line.measure)}"
  Entry { staple_id: line.want.staple_id, size: it.size, title, picture: line.label.picture }
}

pub view Checklist(lines: [Line]) {
  var ticked: List<Entry> = []
  live entries = lines.filter_map(entry_for)

  action sell_out(entry: Entry) {
    overlap if running

    await Server.shelf.set_sold_out(entry.staple_id, entry.size, true)
    if await toasts.show_with_button("{entry.title} is sold out, for every order.", "Undo") {
      await Server.shelf.set_sold_out(entry.staple_id, entry.size, false)
    }
  }

  for entry in @ticked if not @entries.has(entry) key (entry.staple_id, entry.size) {
    <div class="alert warning row take-out" role="alert">
      <span>"Take {entry.title} out of the bag."</span>
      <button
        class="small end"
        aria-label="I've taken out {entry.title}"
        on.click={@ticked.retain(it => it != entry)}
      >
        "Done"
      </button>
    </div>
  }
  if @entries.is_empty() {
    <p class="empty">"Nothing on this list is in stock within its limit."</p>
  }
  <ul class="checklist">
    for entry in @entries key (entry.staple_id, entry.size) {
      <li>
        <label>
          <input
            type="checkbox"
            checked={@ticked.has(entry)}
            on.change={
              if checked { @ticked.push(entry) } else { @ticked.retain(it => it != entry) }
            }
          />
          <StaplePicture picture={entry.picture}/>
          <strong>{entry.title}</strong>
        </label>
        <button class="small" aria-label="{entry.title} is sold out" on.click={sell_out(entry)}>
          "Sold out"
        </button>
      </li>
    }
  </ul>
}
