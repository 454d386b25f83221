// How amounts are shown.
import locale
import ../../share/transformers { Usd }

// Leaves off the cents when there are none, since most amounts here are in thousands.
pub fn dollars(amount: Usd) -> Text {
  locale.money(amount, "USD", decimals: if amount.units % 100 == 0 { 0 } else { 2 })
}

// What percentage of `whole` a part is, for the length of a bar.
pub fn percent(part: Int, whole: Int) -> F64 {
  if whole == 0 { 0.0 } else { 100.0 * F64(part) / F64(whole) }
}
