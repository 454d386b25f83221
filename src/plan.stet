// What the officers have set up for one year. Each year has a plan of its own, so an old order
// stays as it was when prices or districts change.
import calls
import time
import ../share/transformers { Price, Rating, Stock }

// The limit keeps a plan quick to load, and its sums far from overflowing.
pub const max_sizes = 100

pub data TransformerSize { id: Text, rating: Rating, price: Price, stock: Stock }

pub data Plan { due: time.Date, sizes: List<TransformerSize> = [] }

pub fn Plan.size_position(self, id: Str) -> Size {
  @sizes.find_where(size => size.id == id) else fail calls.not_found("That size has been removed.")
}
