// A customer's items in rank order, each with its two sizes and what the limit buys of it.
import editing { Draft }
import icons { Icon }
import extra/sortable { Sortable }
import ../../share/basket { Line, Want, Wants }
import ../../share/staples { PackSize, Shelf }
import ../../share/wording { packs_text, shillings, size_text }
import ./pictures { StaplePicture }
import ./receipt { verdict }

// `lines` has one line for each of `wants`. Its outcomes are only shown if there's a limit.
pub view RankedList(edit wants: Draft<Wants>, lines: [Line], shelf: Shelf, has_limit: Bool) {
  fn rank_of(line: Line) -> Int { (lines.find(line) else 0) + 1 }

  fn replace_want(want: Want) {
    at = @wants.find_where(it => it.staple_id.text() == want.staple_id) else return
    @wants[at].set(want)
  }

  <Sortable
    class="ranked"
    items={lines}
    id={line => copy line.want.staple_id}
    name={line => Text(line.label.name)}
    label="Your list"
    by_handle_only={true}
    on.move={
      moved = @wants.remove(value.from.index)
      @wants.insert(value.to.index, moved)
    }
  >
    view row(line) {
      <div class="want">
        <span class="rank">"{rank_of(line)}"</span>
        <StaplePicture picture={line.label.picture}/>
        <div class="title">
          <strong>{line.label.name}</strong>
          if has_limit { <Result line={line}/> }
        </div>
        if @wants.first_where(it => it.staple_id.text() == line.want.staple_id) is some(chosen) {
          <SizeChoices chosen={chosen} line={line} shelf={shelf} on.change={replace_want(value)}/>
        }
        <button
          type="button"
          class="ghost icon remove"
          aria-label="Remove {line.label.name}"
          on.click={@wants.retain(it => it.staple_id.text() != line.want.staple_id)}
        >
          <Icon name={icons.x}/>
        </button>
      </div>
    }
  </Sortable>
}

view Result(line: Line) {
  match line.outcome {
    :bought(it) => {
      <small class="result" class.smaller={it.packs.amount() < line.want.preferred}>
        "{verdict(line)}: {packs_text(it.packs, line.measure)}"
      </small>
    }
    :too_dear(price) => <small class="result skipped">
      "{verdict(line)}: from {shillings(price)}"
    </small>
    :unavailable => <small class="result skipped">"Sold out in these sizes"</small>
  }
}

// Moving one size past the other takes the other along, so they can't be the wrong way round.
view SizeChoices(chosen: Draft<Want>, line: Line, shelf: Shelf, on.change: Want) {
  smallest = chosen.smallest.value() else return
  preferred = chosen.preferred.value() else return

  <div class="sizes">
    <label>
      "Smallest"
      <select
        aria-label="Smallest size of {line.label.name}"
        value={smallest}
        on.change={on.change(Want {
          ..line.want,
          smallest: value,
          preferred: max(value, preferred),
        })}
      >
        <SizeOptions line={line} shelf={shelf}/>
      </select>
    </label>
    <label>
      "Preferred"
      <select
        aria-label="Preferred size of {line.label.name}"
        value={preferred}
        on.change={on.change(Want {
          ..line.want,
          smallest: min(value, smallest),
          preferred: value,
        })}
      >
        <SizeOptions line={line} shelf={shelf}/>
      </select>
    </label>
  </div>
}

view SizeOptions(line: Line, shelf: Shelf) {
  for (size, offer) in size_options(line.want, shelf) key size {
    <option value={size}>"{size_text(size, line.measure)} · {offer}"</option>
  }
}

// A size that's on the list stays an option even if the shop has stopped selling it. Prices are
// written as on a shelf's label, which fits a phone.
fn size_options(want: Want, shelf: Shelf) -> List<(PackSize, Text)> {
  var options = Map<PackSize, Text>()
  for size in [want.smallest, want.preferred] { options[size] = "not sold" }
  if shelf.get(want.staple_id) is some(staple) and staple.is_listed {
    for pack in staple.packs {
      options[pack.size] = if pack.is_sold_out {
        "sold out"
      } else {
        "{pack.price.with_commas()}/-"
      }
    }
  }

  options.map((size, offer) => (size, copy offer)).sorted()
}
