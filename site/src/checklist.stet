// What to pack for an order, with a row to tick for each size, and what to take out again.
import storage
import widgets/toasts
import ../../share/basket { Line }
import ../../share/choices { PackCount }
import ../../share/wording { counted, plain_spaces, size_text }
import ../../src/shelf
import ./pictures { StaplePicture }
import ./ticks { Row, Ticks }

// How many of a row's packs the basket has.
data Need { row: Row, count: PackCount }

fn needs_for(order_id: Str, line: Line) -> List<Need> {
  :bought(it) = line.outcome else return []
  it.packs.batches().map(batch => {
    row = Row {
      order_id,
      staple_id: line.want.staple_id,
      size: batch.size,
      name: line.label.name,
      size_name: plain_spaces(size_text(batch.size, line.measure)),
      picture: line.label.picture,
    }

    Need { row, count: batch.count }
  })
}

// Such as "Milk 3 × 1 L".
fn title(row: Row, count: Int) -> Text { "{row.name} {counted(count, row.size_name)}" }

pub view Checklist(order_id: Text, lines: [Line]) {
  live saved = storage.slot("ticks", Ticks {})
  live ticked = @saved.value.for_order(order_id, lines)
  live needed = lines.flat_map(line => needs_for(order_id, line))

  fn set_ticked(row: Row, count: Int) { @saved.change(it => it.set(row, count)) }

  action sell_out(row: Row) {
    overlap if running

    await Server.shelf.set_sold_out(row.staple_id, row.size, true)
    if await toasts.show_with_button("{title(row, 1)} is sold out, for every order.", "Undo") {
      await Server.shelf.set_sold_out(row.staple_id, row.size, false)
    }
  }

  for tick in @ticked key (tick.row.staple_id, tick.row.size) {
    to_keep = @needed.first_where(need => need.row.is_same_as(tick.row))?.count else 0
    if tick.count <= to_keep { continue }
    extra = title(tick.row, tick.count - to_keep)
    <div class="alert warning row take-out" role="alert">
      <span>"Take {extra} out of the bag."</span>
      <button
        class="small end"
        aria-label="I've taken out {plain_spaces(extra)}"
        on.click={set_ticked(tick.row, to_keep)}
      >
        "Done"
      </button>
    </div>
  }
  if @needed.is_empty() {
    <p class="empty">"Nothing on this list is in stock within its limit."</p>
  }
  <ul class="checklist">
    for need in @needed key (need.row.staple_id, need.row.size) {
      Need { row, count } = need
      put_in = @ticked.first_where(tick => tick.row.is_same_as(row))?.count else 0
      <li>
        <label>
          <input
            type="checkbox"
            aria-label={plain_spaces(title(row, count))}
            checked={put_in >= count}
            on.change={set_ticked(row, if checked { count } else { 0 })}
          />
          <StaplePicture picture={row.picture}/>
          <strong>"{row.name} "<span class="packs">{counted(count, row.size_name)}</span></strong>
        </label>
        <button
          class="small"
          aria-label="{plain_spaces(title(row, 1))} is sold out"
          on.click={sell_out(row)}
        >
          "Sold out"
        </button>
      </li>
    }
  </ul>
}
