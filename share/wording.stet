// How money and sizes are written, wherever they're shown.
import ./choices { Batch, Packs }
import ./staples { Measure, PackSize }

pub fn shillings(amount: Int) -> Text { "KSh {amount.with_commas()}" }

// For a sentence that has to wrap on a phone.
pub fn unbroken_shillings(amount: Int) -> Text { unbroken(shillings(amount)) }

pub fn size_text(size: PackSize, measure: Measure) -> Text { unbroken(in_units(size, measure)) }

// Such as "2 kg + 3 × 500 g", which may only wrap after the plus.
pub fn packs_text(packs: Packs, measure: Measure) -> Text {
  packs.batches()
    .map(batch => counted(batch.count, size_text(batch.size, measure)))
    .join("\u{a0}+ ")
}

pub fn counted(count: Int, size: Str) -> Text {
  if count == 1 { unbroken(size) } else { unbroken("{count} × {size}") }
}

// No-break spaces keep text on one line wherever it goes, even in a letter.
fn unbroken(text: Str) -> Text { text.replace(" ", "\u{a0}") }

// For a control's name, which is spoken and not drawn.
pub fn plain_spaces(text: Str) -> Text { text.replace("\u{a0}", " ") }

fn in_units(size: PackSize, measure: Measure) -> Text {
  match measure {
    :weight => if size < 1000 { "{size} g" } else { "{in_thousands(size)} kg" }
    :volume => if size < 1000 { "{size} ml" } else { "{in_thousands(size)} L" }
    :count => size.with_noun("piece", "pieces")
  }
}

fn in_thousands(size: PackSize) -> Text {
  (whole, rest) = (size / 1000, size % 1000)
  if rest == 0 { return "{whole}" }
  if rest % 100 == 0 { return "{whole}.{rest / 100}" }
  if rest % 10 == 0 { return "{whole}.{(rest / 10).zero_pad(2)}" }
  "{whole}.{rest.zero_pad(3)}"
}

expect shillings(1250) == "KSh 1,250"
expect in_units(999, :weight) == "999 g" and in_units(1000, :weight) == "1 kg"
expect in_units(500, :volume) == "500 ml" and in_units(1500, :volume) == "1.5 L"
expect in_units(2050, :weight) == "2.05 kg" and in_units(1005, :volume) == "1.005 L"
expect in_units(1, :count) == "1 piece" and in_units(30, :count) == "30 pieces"
expect size_text(500, :weight) == "500\u{a0}g" and size_text(30, :count) == "30\u{a0}pieces"

test "packs are written largest first, with no break inside a size or its count" {
  expect packs_text(Packs.single(2000), :weight) == "2\u{a0}kg"
  milk = Packs { largest: Batch { size: 1000, count: 3 } }
  expect packs_text(milk, :volume).replace("\u{a0}", "_") == "3_×_1_L"
  flour = Packs { ..Packs.single(2000), smaller: Batch { size: 500, count: 3 } }
  expect packs_text(flour, :weight).replace("\u{a0}", "_") == "2_kg_+ 3_×_500_g"
}
