// The sizes that districts can ask for, with their prices and the stock on hand.
import calls { Edit, Seen }
import server/backend { Staff, Tx, User }
import ../share/transformers { Price, Rating, Stock }
import ./access
import ./plan { max_sizes, TransformerSize }
import ./request { is_handed_in }
import ./state { State }

// The part of a size that can be edited.
pub data Supply { price: Price, stock: Stock }

pub data ListedSize { key id: Text, name: Text, supply: Supply }

fn listed(size: TransformerSize) -> ListedSize {
  supply = Supply { price: size.price, stock: size.stock }
  ListedSize { id: size.id, name: size.rating.label(), supply }
}

export query list(officer: Staff, db: State, year: Int) -> List<ListedSize> {
  access.plan(db, officer, year).sizes.map(listed)
}

export mutation add(
  officer: Staff,
  edit db: State,
  edit tx: Tx,
  year: Int,
  rating: Rating,
  supply: Supply,
) -> Text {
  var plan = access.plan_to_change(db, officer, year)
  if plan.sizes.any(size => size.rating == rating) {
    fail calls.invalid("{rating.label()} is already listed.", field: "kva")
  }

  if plan.sizes.size >= max_sizes {
    fail calls.invalid("A year can have {max_sizes} sizes at most.")
  }

  id = plan.new_id(edit tx)
  plan.sizes.push(TransformerSize { id, rating, price: supply.price, stock: supply.stock })
  plan.sizes.sort_by(size => (Int(size.rating.mounting), size.rating.kva.units))
  db.plans.put(year, plan)
  id
}

export mutation update(
  officer: Staff,
  edit db: State,
  year: Int,
  id: Text,
  change: Edit<Supply>,
) -> Supply {
  var plan = access.plan_to_change(db, officer, year)
  at = plan.size_position(id)
  supply = change.over(listed(plan.sizes[at]).supply)
  plan.sizes[at].price = supply.price
  plan.sizes[at].stock = supply.stock
  db.plans.put(year, plan)
  supply
}

export mutation remove(officer: Staff, edit db: State, year: Int, seen: Seen<ListedSize>) {
  var plan = access.plan_to_change(db, officer, year)
  at = plan.size_position(seen.value.id)
  seen.check_unchanged(listed(plan.sizes[at]))
  for district in plan.districts {
    request = access.request(db, User.of_staff(officer), year, district.id)
    if is_handed_in(request) and request?.needs.asks_for(seen.value.id) == true {
      fail calls.invalid("{district.name} has asked for that size. Return its request first.")
    }
  }

  _ = plan.sizes.remove(at)
  db.plans.put(year, plan)
}
