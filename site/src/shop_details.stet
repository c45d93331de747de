// The shop's details: the owner's form for them, and how a customer is shown them.
import editing { Draft }
import widgets/toasts
import ../../src/shop { Details }
import ./layout { Field }

pub view ShopForm(details: Details) {
  var draft = Draft.of(details)

  <form
    class="card"
    edits={edit @draft}
    key={1}
    on.submit={
      await Server.shop.set_details(form)
      toasts.show("The shop's details are saved.", kind: :success)
    }
  >
    <h2>"Your shop"</h2>
    <Field label="Shop name" value={edit @draft.name} required/>
    <Field
      label="Where and when to pick up"
      value={edit @draft.pickup}
      placeholder="Opposite the stage, 7 am to 9 pm"
    />
    <Field label="M-Pesa till number" inputmode="numeric" value={edit @draft.till}/>
    <button class="primary">"Save shop details"</button>
  </form>
}

pub view PickupDetails(details: Details, amount: Str) {
  <dl class="pickup">
    <div><dt>"To pay"</dt><dd class="large">{amount}</dd></div>
    if details.till is some(till) {
      <div><dt>"M-Pesa, Buy Goods till"</dt><dd class="large">{till}</dd></div>
    }
    if not details.pickup.is_blank() {
      <div class="place"><dt>{details.name}</dt><dd>{details.pickup}</dd></div>
    }
  </dl>
}
