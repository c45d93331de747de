// How money and sizes are written, wherever they're shown.
import ./staples { Measure, PackSize }

pub fn shillings(amount: Int) -> Text { "KSh {amount.with_commas()}" }

pub fn size_text(size: PackSize, measure: Measure) -> Text {
  match measure {
    :weight => if size < 1000 { "{size} g" } else { "{in_thousands(size)} kg" }
    :volume => if size < 1000 { "{size} ml" } else { "{in_thousands(size)} L" }
    :count => size.with_noun("piece", "pieces")
  }
}

fn in_thousands(size: PackSize) -> Text {
  (whole, rest) = (size / 1000, size % 1000)
  if rest == 0 { return "{whole}" }
  if rest % 100 == 0 { return "{whole}.{rest / 100}" }
  if rest % 10 == 0 { return "{whole}.{(rest / 10).zero_pad(2)}" }
  "{whole}.{rest.zero_pad(3)}"
}

expect shillings(1250) == "KSh 1,250"
expect size_text(999, :weight) == "999 g" and size_text(1000, :weight) == "1 kg"
expect size_text(500, :volume) == "500 ml" and size_text(1500, :volume) == "1.5 L"
expect size_text(2050, :weight) == "2.05 kg" and size_text(1005, :volume) == "1.005 L"
expect size_text(1, :count) == "1 piece" and size_text(30, :count) == "30 pieces"
