// How transformers are named and priced. A form shows the message that follows each `where`.

pub type Usd = Decimal(2)
pub type Price = Usd where 0 < it <= 10_000_000, "Enter a price above zero, up to 10,000,000."
pub type Stock = Int where 0 <= it <= 99_999, "Enter a whole number from 0 to 99,999."

// Some standard ratings have a half, such as 37.5.
pub type Kva = Decimal(1) where 0 < it <= 1_000_000, "Enter a rating in kVA, such as 25 or 37.5."

pub table Mounting | label: Str {
  pole             | "pole-mount"
  pad              | "pad-mount"
  vault            | "vault"
  substation       | "substation"
}

// Transformers of one rating can stand in for each other, so their spares can be pooled.
pub data Rating { kva: Kva, mounting: Mounting }

pub fn Rating.label(self) -> Text {
  (whole, tenths) = (@kva.units / 10, @kva.units % 10)
  fraction = if tenths == 0 { "" } else { ".{tenths}" }
  "{whole.with_commas()}{fraction} kVA {@mounting.label}"
}

expect Rating { kva: 37.5, mounting: :pole }.label() == "37.5 kVA pole-mount"
expect Rating { kva: 1500, mounting: :pad }.label() == "1,500 kVA pad-mount"
