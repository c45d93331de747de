// The staples that a customer can add to their list.
import icons { Icon }
import text_search
import ../../share/basket { Want }
import ../../share/staples { Shelf, Staple }
import ../../share/wording { shillings }
import ./pictures { StaplePicture }

// A shelf that's no longer than this is quicker to look through than to search.
const few_staples = 16

pub view StapleTiles(shelf: Shelf, chosen: [Want], on.add: Want) {
  var search = ""
  live offered = shelf.keys().filter(id => {
    shelf[id].is_listed and not shelf[id].packs.is_empty() and chosen.all(it => it.staple_id != id)
  })

  live found = @offered.filter(id => text_search.contains(shelf[id].label.name, @search))

  if shelf.size > few_staples {
    <input
      type="search"
      aria-label="Search the shelf"
      placeholder="Search the shelf"
      value={edit @search}
      on.keydown.enter={event.prevent_default()}
    />
  }
  if @offered.is_empty() {
    <p class="muted">"Everything that the shop sells is on your list."</p>
  } else if @found.is_empty() {
    <p class="muted">"Nothing else on the shelf has that name."</p>
  }
  <div class="tiles">
    for id in @found {
      staple = shelf.get(id) else continue
      <button
        type="button"
        class="plain tile"
        aria-label="Add {staple.label.name}"
        on.click={if first_want(id, staple) is some(want) { on.add(want) }}
      >
        <StaplePicture picture={staple.label.picture}/>
        <span class="words">
          <strong>{staple.label.name}</strong><small>{lowest_price(staple)}</small>
        </span>
        <Icon name={icons.plus}/>
      </button>
    }
  </div>
}

// An item starts out accepting the smallest pack, and preferring a middling one. If only larger
// ones are in stock, it prefers the first of those.
fn first_want(staple_id: Str, staple: Staple) -> Want? {
  smallest = (try staple.packs.first()).size
  middling = staple.packs[staple.packs.size / 2].size
  Want {
    staple_id,
    smallest,
    preferred: max(middling, staple.on_sale().first()?.size else middling),
  }
}

fn lowest_price(staple: Staple) -> Text {
  price = staple.on_sale().map(pack => pack.price).min() else return "Sold out"
  "From {shillings(price)}"
}
