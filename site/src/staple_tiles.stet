// The staples that a customer can choose from. A tile stays where it is once it's chosen, so that
// the next tap lands where it was aimed.
import ../../share/basket { Want, max_wants }
import ../../share/staples { Shelf, Staple }
import ../../share/wording { shillings }
import ./pictures { StaplePicture }
import ./searching

// A shelf that's no longer than this is quicker to look through than to search.
const few_staples = 16

pub view StapleTiles(shelf: Shelf, chosen: [Want], on.add: Want, on.remove: Text) {
  var search = ""
  live offered = shelf.keys().filter(id => shelf[id].is_offered())
  live found = @offered.filter(id => searching.matches(shelf[id].label.name, @search))

  if @offered.size > few_staples {
    <input
      type="search"
      aria-label="Search the shelf"
      placeholder="Search the shelf"
      value={edit @search}
      on.keydown.enter={event.prevent_default()}
    />
  }
  if @found.is_empty() { <p class="muted">"Nothing on the shelf has that name."</p> }
  <div class="tiles">
    for id in @found {
      staple = shelf.get(id) else continue
      position = chosen.find_where(want => want.staple_id == id)
      <button
        type="button"
        class="plain tile"
        aria-label={staple.label.name}
        aria-pressed={position is not none}
        disabled={position is none and chosen.size >= max_wants}
        on.click={
          if position is not none {
            on.remove(id)
          } else if first_want(id, staple) is some(want) {
            on.add(want)
          }
        }
      >
        <StaplePicture picture={staple.label.picture}/>
        <span class="words">
          <strong>{staple.label.name}</strong><small>{lowest_price(staple)}</small>
        </span>
        if position is some(at) { <span class="chosen">"{at + 1}"</span> }
      </button>
    }
  </div>
  if chosen.size >= max_wants {
    <p class="muted">"A list can have up to {max_wants} items."</p>
  }
}

// An item starts out accepting the smallest pack, and preferring a middling one. If only larger
// ones are in stock, it prefers the first of those.
fn first_want(staple_id: Str, staple: Staple) -> Want? {
  smallest = (try staple.packs.first()).size
  middling = staple.packs[staple.packs.size / 2].size
  Want {
    staple_id,
    smallest,
    preferred: max(middling, staple.on_sale().first()?.size else middling),
    is_one_pack: false,
  }
}

fn lowest_price(staple: Staple) -> Text {
  price = staple.on_sale().map(pack => pack.price).min() else return "Sold out"
  "From {shillings(price)}"
}
