// A customer's items in rank order, each with its two amounts and what the limit buys of it.
import editing { Draft }
import icons { Icon }
import extra/sortable { Sortable }
import ../../share/basket { Line, Want, Wants }
import ../../share/choices { max_count }
import ../../share/staples { Measure, PackSize, Shelf }
import ../../share/wording { packs_text, shillings, size_text }
import ./pictures { StaplePicture }
import ./receipt { verdict }

// `lines` has one line for each of `wants`. Its outcomes are only shown if there's a limit.
pub view RankedList(edit wants: Draft<Wants>, lines: [Line], shelf: Shelf, has_limit: Bool) {
  fn rank_of(line: Line) -> Int { (lines.find(line) else 0) + 1 }

  fn replace_want(want: Want) {
    at = @wants.find_where(it => it.staple_id.text() == want.staple_id) else return
    @wants[at].set(want)
  }

  fn set_one_pack(staple_id: Str, is_on: Bool) {
    at = @wants.find_where(it => it.staple_id.text() == staple_id) else return
    @wants[at].is_one_pack.set(is_on)
  }

  <Sortable
    class="ranked"
    items={lines}
    id={line => copy line.want.staple_id}
    name={line => Text(line.label.name)}
    label="Your list"
    by_handle_only={true}
    on.move={
      moved = @wants.remove(value.from.index)
      @wants.insert(value.to.index, moved)
    }
  >
    view row(line) {
      <div class="want">
        <span class="rank">"{rank_of(line)}"</span>
        <StaplePicture picture={line.label.picture}/>
        <div class="title">
          <strong>{line.label.name}</strong>
          if has_limit { <Result line={line}/> }
        </div>
        if @wants.first_where(it => it.staple_id.text() == line.want.staple_id) is some(chosen) {
          <AmountFields chosen={chosen} line={line} shelf={shelf} on.change={replace_want(value)}/>
        }
        <label class="one-pack">
          <input
            type="checkbox"
            role="switch"
            aria-label="One pack only of {line.label.name}"
            checked={line.want.is_one_pack}
            on.change={set_one_pack(line.want.staple_id, checked)}
          />
          "One pack only"
        </label>
        <button
          type="button"
          class="ghost icon remove"
          aria-label="Remove {line.label.name}"
          on.click={@wants.retain(it => it.staple_id.text() != line.want.staple_id)}
        >
          <Icon name={icons.x}/>
        </button>
      </div>
    }
  </Sortable>
}

view Result(line: Line) {
  match line.outcome {
    :bought(it) => {
      <small class="result" class.smaller={it.packs.amount() < line.want.preferred}>
        "{verdict(line)}: {packs_text(it.packs, line.measure)}"
      </small>
    }
    :too_dear(price) => <small class="result skipped">
      "{verdict(line)}: from {shillings(price)}"
    </small>
    :unavailable => <small class="result skipped">"Sold out in these sizes"</small>
  }
}

// Moving one amount past the other takes the other along, so they can't be the wrong way round.
view AmountFields(chosen: Draft<Want>, line: Line, shelf: Shelf, on.change: Want) {
  smallest = chosen.smallest.value() else return
  preferred = chosen.preferred.value() else return

  <div class="sizes">
    <label>
      "Smallest"
      <select
        aria-label="Smallest size of {line.label.name}"
        value={smallest}
        on.change={on.change(Want {
          ..line.want,
          smallest: value,
          preferred: max(value, preferred),
        })}
      >
        <AmountOptions want={line.want} measure={line.measure} shelf={shelf}/>
      </select>
    </label>
    <label>
      "Preferred"
      <select
        aria-label="Preferred size of {line.label.name}"
        value={preferred}
        on.change={on.change(Want {
          ..line.want,
          smallest: min(value, smallest),
          preferred: value,
        })}
      >
        <AmountOptions want={line.want} measure={line.measure} shelf={shelf}/>
      </select>
    </label>
  </div>
}

view AmountOptions(want: Want, measure: Measure, shelf: Shelf) {
  live options = if want.is_one_pack {
    one_pack_options(want, shelf)
  } else {
    several_pack_options(want, shelf)
  }

  for (amount, offer) in @options key amount {
    <option value={amount}>"{size_text(amount, measure)} · {offer}"</option>
  }
}

// Each pack's size, and the amounts that are on the list, even if no pack is that size.
fn one_pack_options(want: Want, shelf: Shelf) -> List<(PackSize, Text)> {
  var options = Map<PackSize, Text>()
  for amount in [want.smallest, want.preferred] { options[amount] = "not sold" }
  if shelf.get(want.staple_id) is some(staple) and staple.is_listed {
    for pack in staple.packs {
      options[pack.size] = if pack.is_sold_out { "sold out" } else { price_tag(pack.price) }
    }
  }

  options.map((amount, offer) => (amount, copy offer)).sorted()
}

// One to six of each pack, and the amounts that are on the list, each at its lowest price.
fn several_pack_options(want: Want, shelf: Shelf) -> List<(PackSize, Text)> {
  var amounts = Set.of([want.smallest, want.preferred]), lowest = Map<Int, Int>()
  if shelf.get(want.staple_id) is some(staple) and staple.is_listed {
    for pack in staple.packs {
      for count in 1..=max_count {
        if PackSize.of(count * pack.size) is some(amount) { amounts.add(amount) }
      }
    }

    for choice in choices.all(staple.packs, max_count) {
      edit price = lowest.get_or_insert(choice.packs.amount(), choice.price)
      price = min(price, choice.price)
    }
  }

  amounts.keys().sorted().map(amount => (amount, lowest.get(amount).map(price_tag) else "sold out"))
}

// As on a shelf's label, which fits a phone.
fn price_tag(price: Int) -> Text { "{price.with_commas()}/-" }
