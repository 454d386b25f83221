// How amounts and dates are shown.
import locale
import time
import ../../share/transformers { Usd }
import ../../src/order_sheet { Order }

// An order's amounts all have cents if any of its prices do, so that they line up.
pub fn dollars(amount: Usd, order: Order) -> Text {
  has_cents = order.lines.any(line => line.price.units % 100 != 0)
  locale.money(amount, "USD", decimals: if has_cents { 2 } else { 0 })
}

// What percentage of `whole` a part is, for the length of a bar.
pub fn percent(part: Int, whole: Int) -> F64 {
  if whole == 0 { 0.0 } else { 100.0 * F64(part) / F64(whole) }
}

// The date of a moment, where the reader is.
pub fn day_of(moment: Moment) -> Text {
  locale.date(locale.local_date(moment) else time.date(moment))
}
