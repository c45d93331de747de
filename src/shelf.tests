import test_tabs
import server/scenarios { TestClient, anonymous }
import ./account { joined }
import ./main { play }
import ./people { invited }

with scenarios

// Returns Juma, a shopkeeper who has put the common staples on the shelf.
pub fn open_shop() -> TestClient {
  (juma, _) = invited("Juma", :shopkeeper)
  juma.send(Server.shelf.add_common_staples())
  juma
}

pub fn id_of(client: TestClient, name: Str) -> Text {
  stock = client.send(Server.shelf.list())
  stock.keys().first_where(id => stock.get(id)?.label.name == name) else panic("it isn't there")
}

pub fn sell_out(shopkeeper: TestClient, name: Str, size: PackSize, is_sold_out: Bool = true) {
  shopkeeper.send(Server.shelf.set_sold_out(id_of(shopkeeper, name), size, is_sold_out))
}

pub fn reprice(shopkeeper: TestClient, name: Str, size: PackSize, was: Price, now: Price) {
  _ = shopkeeper.send(Server.shelf.set_price(id_of(shopkeeper, name), size, Edit.of(was, now)))
}

fn packs_of(client: TestClient, name: Str) -> List<(Int, Int, Bool)> {
  packs = client.send(Server.shelf.list()).get(id_of(client, name))?.packs else []
  packs.map(pack => (Int(pack.size), Int(pack.price), pack.is_sold_out))
}

test "a visitor can't see the shelf, and a customer can't change it" {
  play(() => {
    (_, amina) = (open_shop(), joined("Amina"))
    expect anonymous().send(Server.shelf.list()) fails e and e.kind is :signed_out
    expect sell_out(amina, "Sugar", 500) fails e and e.kind is :forbidden
    expect reprice(amina, "Sugar", 500, 85, 1) fails e and e.kind is :forbidden
  })
}

test "packs stay in order of size, and a change to one leaves the others alone" {
  play(() => {
    juma = open_shop()
    rice = id_of(juma, "Rice")
    juma.send(Server.shelf.add_pack(rice, 0.25, :kilograms, 50))
    juma.send(Server.shelf.remove_pack(rice, 1000))
    sell_out(juma, "Rice", 500)
    reprice(juma, "Rice", 500, 90, 95)
    expect packs_of(juma, "Rice") == [(250, 50, false), (500, 95, true), (2000, 340, false)]
    expect sell_out(juma, "Rice", 1000) fails e and e.message == "That size has been removed."
  })
}

test "a pack is refused if its size is taken, is in the wrong unit or is one too many" {
  play(() => {
    juma = open_shop()
    rice = id_of(juma, "Rice")
    expect juma.send(Server.shelf.add_pack(rice, 1, :kilograms, 50)) fails e
      and e.message == "There's already a pack of 1 kg."
    expect juma.send(Server.shelf.add_pack(rice, 3, :liters, 50)) fails e
      and e.message == "Rice isn't sold in L."
    expect juma.send(Server.shelf.add_pack(rice, 0, :grams, 50)) fails e and e.kind is :invalid
    for grams in 1..=5 {
      juma.send(Server.shelf.add_pack(rice, Amount.units(grams * 1000), :grams, 1))
    }

    expect juma.send(Server.shelf.add_pack(rice, 9, :grams, 1)) fails e
      and e.message == "A staple can have up to 8 sizes. Remove one first."
  })
}

test "no two staples share a name, and the common ones are only added to an empty shelf" {
  play(() => {
    juma = open_shop()
    (sugar, rice) =
      (Naming { name: "SUGAR", picture: :sugar }, Naming { name: "Rice", picture: :rice })
    taken = "Another staple already has that name."
    expect juma.send(Server.shelf.add_staple(sugar, :weight)) fails e and e.message == taken
    expect juma.send(Server.shelf.rename(id_of(juma, "Rice"), Edit.of(rice, sugar))) fails e
      and e.message == taken
    expect juma.send(Server.shelf.add_common_staples()) fails e and e.kind is :invalid
    expect juma.send(Server.shelf.list()).size == 12
  })
}

test "a price isn't saved over another shopkeeper's" {
  play(() => {
    (juma, (wairimu, _)) = (open_shop(), invited("Wairimu", :shopkeeper))
    reprice(juma, "Sugar", 500, 85, 90)
    expect reprice(wairimu, "Sugar", 500, 85, 80) fails e and e.code == "changed_elsewhere"
    expect packs_of(juma, "Sugar")[1] == (500, 90, false)
  })
}

test "a new shop's shelf is empty" with test_tabs {
  play(() => {
    expect joined("Amina").open_tab("/").is_visible("Nothing is on the shelf yet.")
  })
}
