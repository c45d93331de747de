// What to pack for an order. The ticks are kept on this device, and the server doesn't know of
// them.
import json { Json }
import storage
import widgets/toasts
import ../../share/basket { Line }
import ../../share/choices { PackCount }
import ../../share/staples { PackSize, Picture }
import ../../share/wording { counted, plain_spaces, size_text }
import ../../src/shelf
import ./pictures { StaplePicture }

// A tick saves its row's wording too, for when the staple is no longer on the list.
data Row {
  order_id: Text,
  staple_id: Text,
  size: PackSize,
  name: Text,
  size_name: Text,
  picture: Picture,
}

// A tick belongs to one size of a staple, whatever its name and picture are. It doesn't carry over
// to the pack that replaces it.
fn Row.is_same_as(self, other: Row) -> Bool {
  @order_id == other.order_id and @staple_id == other.staple_id and @size == other.size
}

// Such as "Milk 3 × 1 L".
fn Row.title(self, count: Int) -> Text { "{@name} {counted(count, @size_name)}" }

// How many packs a basket needs, or how many have been ticked.
data Entry { row: Row, count: PackCount }

Entry is Json {
  version = 2
  fn upgrade(take old: EntryV1) -> Entry {
    EntryV1 { order_id, staple_id, size, title, picture } = old
    (rest, unit) = title.cut_last(' ')
    (name, number) = rest.cut_last(' ')
    size_name = "{number else ""} {unit else ""}"
    Entry { row: Row { order_id, staple_id, size, name, size_name, picture }, count: 1 }
  }
}

// A tick from when an item only ever got one pack. Its title's last two words are the size.
data EntryV1 { order_id: Text, staple_id: Text, size: PackSize, title: Text, picture: Picture }
EntryV1 is Json

// Every order's, oldest first.
data Ticks { entries: List<Entry> = [] }
Ticks is Json { is_saved = true }

// That's ten of the largest orders at once. Older ticks are for orders that have long been packed.
const max_ticks = 600

fn entries_for(order_id: Str, line: Line) -> List<Entry> {
  :bought(it) = line.outcome else return []
  it.packs.batches().map(batch => {
    row = Row {
      order_id,
      staple_id: line.want.staple_id,
      size: batch.size,
      name: line.label.name,
      size_name: plain_spaces(size_text(batch.size, line.measure)),
      picture: line.label.picture,
    }

    Entry { row, count: batch.count }
  })
}

fn count_in(entries: [Entry], row: Row) -> Int {
  entries.first_where(it => it.row.is_same_as(row))?.count else 0
}

// Records how many have been put in, which may be none.
fn Ticks.set(edit self, row: Row, count: Int) {
  @entries.retain(it => not it.row.is_same_as(row))
  if count > 0 { @entries.push(Entry { row, count }) }
  if @entries.size > max_ticks { _ = @entries.remove(0) }
}

// One order's ticks, under the names that `lines` has now. An earlier release could save a row
// under several names, and then the last counts.
fn Ticks.for_order(self, order_id: Str, lines: [Line]) -> List<Entry> {
  var found = Ticks {}
  for entry in @entries {
    if entry.row.order_id != order_id { continue }
    line = lines.first_where(it => it.want.staple_id == entry.row.staple_id)
    found.set(Row { ..entry.row, name: line?.label.name else entry.row.name }, entry.count)
  }

  found.entries
}

pub view Checklist(order_id: Text, lines: [Line]) {
  live ticks = storage.slot("ticks", Ticks {})
  live ticked = @ticks.value.for_order(order_id, lines)
  live needed = lines.flat_map(line => entries_for(order_id, line))

  fn set_ticked(row: Row, count: Int) { @ticks.change(it => it.set(row, count)) }

  action sell_out(row: Row) {
    overlap if running

    await Server.shelf.set_sold_out(row.staple_id, row.size, true)
    if await toasts.show_with_button("{row.title(1)} is sold out, for every order.", "Undo") {
      await Server.shelf.set_sold_out(row.staple_id, row.size, false)
    }
  }

  for entry in @ticked key (entry.row.staple_id, entry.row.size) {
    to_keep = count_in(@needed, entry.row)
    if entry.count <= to_keep { continue }
    extra = entry.row.title(entry.count - to_keep)
    <div class="alert warning row take-out" role="alert">
      <span>"Take {extra} out of the bag."</span>
      <button
        class="small end"
        aria-label="I've taken out {plain_spaces(extra)}"
        on.click={set_ticked(entry.row, to_keep)}
      >
        "Done"
      </button>
    </div>
  }
  if @needed.is_empty() {
    <p class="empty">"Nothing on this list is in stock within its limit."</p>
  }
  <ul class="checklist">
    for entry in @needed key (entry.row.staple_id, entry.row.size) {
      Entry { row, count } = entry
      <li>
        <label>
          <input
            type="checkbox"
            aria-label={plain_spaces(row.title(count))}
            checked={count_in(@ticked, row) >= count}
            on.change={set_ticked(row, if checked { count } else { 0 })}
          />
          <StaplePicture picture={row.picture}/>
          <strong>"{row.name} "<span class="packs">{counted(count, row.size_name)}</span></strong>
        </label>
        <button
          class="small"
          aria-label="{plain_spaces(row.title(1))} is sold out"
          on.click={sell_out(row)}
        >
          "Sold out"
        </button>
      </li>
    }
  </ul>
}
