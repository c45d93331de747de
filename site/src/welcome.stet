// What a visitor sees: a basket that they can try, beside the form to sign in.
import icons { Icon }
import ../../share/basket { Want }
import ../../share/common_staples
import ../../share/filling { Limit }
import ../../share/staples { Shelf }
import ../../share/wording { shillings }
import ../../src/shop
import ./receipt { Receipt }
import ./sign_in { SignInForm }

pub view Welcome() {
  live details = Server.shop.details()

  <div class="welcome">
    <div class="pitch">
      <p class="shop"><Icon name={icons.shopping_basket}/>{@details?.name else ""}</p>
      <h1>"Shop to the last shilling"</h1>
      <p class="muted">
        "Say how much you can spend and what you need most. Your basket shrinks to smaller packs before it drops anything, and you pay by phone at pickup."
      </p>
    </div>
    <SignInForm/>
    <Example/>
  </div>
}

view Example() {
  var limit: Limit = 420

  <section class="card stack example">
    <label>
      "Try it with example prices. I can spend {shillings(@limit)}"
      <input
        type="range"
        aria-label="Example limit"
        min="50"
        max="650"
        step="5"
        value={edit @limit}
      />
    </label>
    <Receipt contents={basket.figure(example_shelf(), example_wants, @limit, none)} limit={@limit}/>
  </section>
}

const example_wants: List<Want> = [
  Want { staple_id: "Maize flour", smallest: 500, preferred: 2000 },
  Want { staple_id: "Cooking oil", smallest: 250, preferred: 1000 },
  Want { staple_id: "Sugar", smallest: 250, preferred: 1000 },
]

fn example_shelf() -> Shelf {
  Map.of(common_staples.all(), staple => (Text(staple.label.name), copy staple))
}
