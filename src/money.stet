// Sums of money, as the files and the sheet write them. Elsewhere they're whole cents.
import ./units { Cents }

type Money = Decimal(2)

// As in 22,000.50.
pub fn with_commas(cents: Int) -> Text { Money.units(cents).text().with_commas() }

// A cell that holds a cost.
pub data Price { cents: Cents }

pub Price is Shown {
  fn text(self) -> Text { Money.units(@cents).text() }
}

pub Price is FromText {
  misfit = "must be from 0 to a billion, with at most two decimals, as in 22000.50"

  fn read(text: Str) -> Price? {
    // Money would read 22.000 as 22, though in much of the world it's 22 thousand.
    if text.cut('.').1 is some(decimals) and decimals.size > 2 { return none }
    if text.bytes.any(byte => byte.is_letter()) { return none }  // It would take an exponent too.
    Price { cents: try Cents.of((try Money.read(text)).units) }
  }
}
