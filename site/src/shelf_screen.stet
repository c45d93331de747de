// The shopkeeper's shelf, where a pack is marked sold out with one tap.
import icons { Icon }
import router
import widgets/dialog
import ../../share/staples { Measure, Pack, Picture, Staple }
import ../../share/wording { plain_spaces, shillings, size_text }
import ../../src/shelf
import ./layout { Field, Shell }
import ./pictures { StaplePicture }
import ./searching

view ShelfScreen(edit search: Text = "") at "/shelf" in Shell {
  live stock = await Server.shelf.manage()
  live shown = @stock.keys().filter(id => searching.matches(@stock[id].label.name, @search))
  live sold_out =
    @stock.values().filter(it => it.is_listed).sum(it => it.packs.count(pack => pack.is_sold_out))
  var is_adding = false

  <title>"Shelf"</title>
  <header>
    <hgroup>
      <h1>"Shelf"</h1>
      <p>"Switch a pack off when it sells out. Waiting baskets are refigured at once."</p>
    </hgroup>
    <button class="primary" on.click={@is_adding = true}>
      <Icon name={icons.plus}/>"Add a staple"
    </button>
  </header>
  if @stock.is_empty() {
    <div class="empty">
      <p>
        "Nothing is on the shelf yet. You can start with twelve common staples, and then correct their prices."
      </p>
      <button on.click={await Server.shelf.add_common_staples()}>"Add the common staples"</button>
    </div>
  } else {
    <div class="row">
      <input
        class="search"
        type="search"
        aria-label="Search the shelf"
        placeholder="Search the shelf"
        value={edit @search}
      />
      if @sold_out > 0 {
        <span class="badge warning end">"{@sold_out.with_noun("pack", "packs")} sold out"</span>
      }
    </div>
    if @shown.is_empty() { <p class="empty">"No staple has that name."</p> }
    <ul class="staples">
      for id in @shown {
        staple = @stock.get(id) else continue
        <StapleCard id={id} staple={staple}/>
      }
    </ul>
  }
  if @is_adding { <NewStapleDialog on.close={@is_adding = false}/> }
}

view StapleCard(id: Text, staple: Staple) {
  <li class="card staple" class.unlisted={not staple.is_listed}>
    <header>
      <StaplePicture picture={staple.label.picture}/>
      <h2>{staple.label.name}</h2>
      <a class="button ghost small" href="/shelf/{id}" aria-label="Edit {staple.label.name}">
        "Edit"
      </a>
    </header>
    if not staple.is_listed {
      <p class="muted">"Off the shelf. Customers can't order it."</p>
    } else if staple.packs.is_empty() {
      <p class="muted">"Customers can't order this until it has a pack size."</p>
    } else {
      for pack in staple.packs { <StockSwitch id={id} staple={staple} pack={pack}/> }
    }
  </li>
}

// The switch moves at once, and goes back if the change can't be saved.
view StockSwitch(id: Text, staple: Staple, pack: Pack) {
  live saving = Server.shelf.set_sold_out.pending.last_where(
    call => call.args.id == id and call.args.size == pack.size
  )
  live is_sold_out = @saving?.args.is_sold_out else pack.is_sold_out
  live size = size_text(pack.size, staple.measure)

  <label class="pack" class.sold-out={@is_sold_out}>
    <span class="size">{@size}</span>
    <span class="number price">
      {if @is_sold_out { "Sold out" } else { shillings(pack.price) }}
    </span>
    <input
      type="checkbox"
      role="switch"
      aria-label="{staple.label.name} {plain_spaces(@size)} in stock"
      checked={not @is_sold_out}
      on.change={Server.shelf.set_sold_out(id, pack.size, not checked)}
    />
  </label>
}

view NewStapleDialog(on.close) {
  <dialog.Dialog aria-label="Add a staple" on.close={on.close()}>
    <h2>"Add a staple"</h2>
    <form
      on.submit={
        id = await Server.shelf.add_staple(form)
        router.push("/shelf/{id}")
      }
    >
      <Field label="Name" name="name" required autocomplete="off" autofocus/>
      <label>
        "Sold"
        <select name="measure" value="weight">
          for measure in Measure.all { <option value={measure.name}>{measure.title}</option> }
        </select>
      </label>
      <label>
        "Picture"
        <select name="picture" value="other">
          for picture in Picture.all { <option value={picture.name}>{picture.name}</option> }
        </select>
      </label>
      <footer>
        <button class="primary">"Add it"</button>
        <button type="button" on.click={on.close()}>"Cancel"</button>
      </footer>
    </form>
  </dialog.Dialog>
}
