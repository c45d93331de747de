// What most Nairobi minimarts stock, at typical prices, for a new shop to start from and for
// a visitor to try.
import ./staples { Label, Measure, Pack, PackSize, Picture, Price, Staple, StapleName }

pub fn all() -> List<Staple> {
  [
    staple("Maize flour", :flour, :weight, [(500, 45), (1000, 85), (2000, 160), (5000, 390)]),
    staple("Cooking oil", :oil, :volume, [(250, 90), (500, 170), (1000, 320), (2000, 610)]),
    staple("Sugar", :sugar, :weight, [(250, 45), (500, 85), (1000, 165), (2000, 320)]),
    staple("Rice", :rice, :weight, [(500, 90), (1000, 175), (2000, 340)]),
    staple("Wheat flour", :flour, :weight, [(1000, 95), (2000, 180)]),
    staple("Beans", :beans, :weight, [(500, 95), (1000, 180), (2000, 350)]),
    staple("Milk", :milk, :volume, [(200, 30), (500, 60), (1000, 115)]),
    staple("Bread", :bread, :weight, [(400, 65), (600, 95), (800, 125)]),
    staple("Eggs", :eggs, :count, [(2, 36), (6, 105), (12, 200), (30, 480)]),
    staple("Tea leaves", :tea, :weight, [(50, 30), (100, 55), (250, 130)]),
    staple("Salt", :salt, :weight, [(200, 12), (500, 25), (1000, 45)]),
    staple("Bar soap", :soap, :weight, [(200, 50), (800, 180)]),
  ]
}

fn staple(
  name: StapleName,
  picture: Picture,
  measure: Measure,
  prices: [(PackSize, Price)],
) -> Staple {
  packs = prices.map(((size, price)) => Pack { size, price })
  Staple { label: Label { name, picture }, measure, packs }
}
