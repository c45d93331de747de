// One staple, where a shopkeeper edits its name, its pack sizes and their prices.
import editing { Draft }
import icons { Icon }
import widgets/dialog
import widgets/toasts
import ../../share/staples { Pack, Picture, Staple, Unit }
import ../../share/wording { plain_spaces, size_text }
import ../../src/shelf { Naming }
import ./layout { BackLink, Field, Shell }
import ./pictures { StaplePicture }

view StapleScreen(id: Text) at "/shelf/{id}" in Shell {
  live staple = await Server.shelf.one(id)

  <title>{@staple.label.name}</title>
  <BackLink href="/shelf">"Shelf"</BackLink>
  <header>
    <div class="row">
      <StaplePicture picture={@staple.label.picture}/><h1>{@staple.label.name}</h1>
    </div>
    <button class="end" on.click={await Server.shelf.set_listed(id, not @staple.is_listed)}>
      if @staple.is_listed { "Take off the shelf" } else { "Put back on the shelf" }
    </button>
  </header>
  if not @staple.is_listed {
    <p class="alert warning">
      "This is off the shelf, so it's left out of every basket that hasn't been packed."
    </p>
  }
  <div class="columns">
    <section class="card stack wide prices">
      <h2>"Packs and prices"</h2>
      if @staple.packs.is_empty() { <p class="muted">"Add each size that you sell."</p> }
      for pack in @staple.packs {
        <PriceForm id={id} size={size_text(pack.size, @staple.measure)} pack={pack}/>
      }
      <NewPackForm id={id} staple={@staple}/>
    </section>
    <NamingForm
      id={id}
      naming={Naming { name: @staple.label.name, picture: @staple.label.picture }}
    />
  </div>
}

view PriceForm(id: Text, size: Text, pack: Pack) {
  var draft = Draft.of(pack.price)

  <form
    class="row price-form"
    edits={edit @draft}
    key={pack.size}
    on.submit={
      await Server.shelf.set_price(id, pack.size, form)
      toasts.show("The price of {size} is saved.", kind: :success)
    }
  >
    <strong>{size}</strong>
    <div>
      <span class="input">
        <span>"KSh"</span>
        <input
          aria-label="Price of {plain_spaces(size)}"
          inputmode="numeric"
          value={edit @draft}
          required
        />
      </span>
    </div>
    <button aria-label="Save the price of {plain_spaces(size)}">"Save"</button>
    <button
      type="button"
      class="ghost icon"
      aria-label="Remove {plain_spaces(size)}"
      on.click={
        if await dialog.confirm(
          "Stop selling the {size} pack?",
          accept: "Remove",
          is_destructive: true,
        ) {
          await Server.shelf.remove_pack(id, pack.size)
        }
      }
    >
      <Icon name={icons.trash_2}/>
    </button>
  </form>
}

view NewPackForm(id: Text, staple: Staple) {
  <form
    class="new-pack"
    on.submit={
      await Server.shelf.add_pack(id, form)
      form.reset()
    }
  >
    <Field label="New size" name="amount" inputmode="decimal" required autocomplete="off"/>
    <label>
      "Unit"
      <select name="unit">
        for unit in Unit.all if unit.measure == staple.measure {
          <option value={unit.name}>{unit.symbol}</option>
        }
      </select>
    </label>
    <Field label="Price in KSh" name="price" inputmode="numeric" required autocomplete="off"/>
    <button class="primary">"Add pack"</button>
  </form>
}

view NamingForm(id: Text, naming: Naming) {
  var draft = Draft.of(naming)

  <form
    class="card"
    edits={edit @draft}
    key={id}
    on.submit={
      await Server.shelf.rename(id, form)
      toasts.show("The name and picture are saved.", kind: :success)
    }
  >
    <h2>"Name and picture"</h2>
    <Field label="Name" value={edit @draft.name} required autocomplete="off"/>
    <label>
      "Picture"
      <select value={edit @draft.picture}>
        for picture in Picture.all { <option value={picture.name}>{picture.name}</option> }
      </select>
    </label>
    <button>"Save name and picture"</button>
  </form>
}
