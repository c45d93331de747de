// The shop's details: the owner's form for them, and how a customer is shown them.
import editing { Draft }
import widgets/toasts
import ../../src/shop { Details, Settings }
import ./layout { Field }

// The query is refused for anyone but an owner, so the screen can't await it.
pub view ShopSettings() {
  live overview = Server.shop.overview()

  if @overview is some(overview) {
    <ShopForm settings={overview.settings} joined_today={overview.joined_today}/>
  }
}

view ShopForm(settings: Settings, joined_today: Int) {
  var draft = Draft.of(settings)

  <form
    class="card"
    edits={edit @draft}
    key={1}
    on.submit={
      await Server.shop.set_details(form)
      toasts.show("The shop's details are saved.", kind: :success)
    }
  >
    <h2>"Your shop"</h2>
    <Field label="Shop name" value={edit @draft.name} required/>
    <Field
      label="Where and when to pick up"
      value={edit @draft.pickup}
      placeholder="Opposite the stage, 7 am to 9 pm"
    />
    <Field label="M-Pesa till number" inputmode="numeric" value={edit @draft.till}/>
    <div>
      <Field
        label="Carrier bag price"
        inputmode="numeric"
        aria-describedby="no-bags"
        value={edit @draft.bag_price}
      />
      <small id="no-bags" class="muted">"In shillings. Leave it blank if you have no bags."</small>
    </div>
    <div>
      <Field
        label="New customers a day"
        inputmode="numeric"
        aria-describedby="joined-today"
        value={edit @draft.daily_places}
        required
      />
      <small id="joined-today" class="muted">
        "{joined_today.with_noun("has", "have")} joined today. People you invite don't count."
      </small>
    </div>
    <button class="primary">"Save shop details"</button>
  </form>
}

pub view PickupDetails(details: Details, amount: Str) {
  <dl class="pickup">
    <div><dt>"To pay"</dt><dd class="large">{amount}</dd></div>
    if details.till is some(till) {
      <div><dt>"M-Pesa, Buy Goods till"</dt><dd class="large">{till}</dd></div>
    }
    if not details.pickup.is_blank() {
      <div class="place"><dt>{details.name}</dt><dd>{details.pickup}</dd></div>
    }
  </dl>
}
