// What an officer agrees to in making an order final: each size's sum, and each district's part in
// it.
import ../share/transformers { Usd }
import ./access { Overview }
import ./order_sheet { Order }
import ./plan { Plan }
import ./pooling { Pooled }
import ./rules { inside }
import ./state { State }

// The revisions stand for the requests' figures, which could be too many to send back. `groups` has
// those that aren't empty.
pub data Terms { items: List<Item>, parts: List<DistrictPart>, groups: List<NamedGroup> }
pub data Item { name: Text, price: Usd, stock: Int, units: Pooled }

pub data DistrictPart {
  id: Text,
  district: Text,
  group_ids: List<Text>,
  regroupings: Int,
  revision: Int?,
}

pub data NamedGroup { id: Text, name: Text }

pub fn Terms.new(overview: Overview, order: Order) -> Terms {
  Overview { plan, requests } = overview
  Terms {
    items: order.lines.map(line => Item {
      name: line.name,
      price: line.price,
      stock: line.stock,
      units: line.units,
    }),
    parts: plan.districts.map(district => DistrictPart {
      id: district.id,
      district: district.name,
      group_ids: district.group_ids,
      regroupings: district.regroupings,
      revision: requests.get(district.id)?.revision(),
    }),
    groups: plan.groups
      .filter(group => plan.districts.any(district => district.group_ids.has(group.id)))
      .map(group => NamedGroup { id: group.id, name: group.name }),
  }
}

// ## Only for proofs

// Whether terms have the saved plan's sizes, districts and groups, and the saved requests'
// revisions.
pub spec fn are_current(seen: Terms, db: State, year: Int) -> Bool {
  plan = db.plans.row(year) else return false
  has_sizes = seen.items.size == plan.sizes.size and every i, size in plan.sizes {
    seen.items[i].price == size.price and seen.items[i].stock == size.stock
  }

  has_groups = every group in plan.groups {
    is_empty(plan, group.id)
      or any it in seen.groups { it.id == group.id and it.name == group.name }
  }

  has_sizes
    and has_groups
    and seen.parts.size == plan.districts.size
    and every i, district in plan.districts {
      part = seen.parts[i]
      part.id == district.id
        and part.district == district.name
        and part.group_ids == district.group_ids
        and part.regroupings == district.regroupings
        and part.revision == inside(db.requests.row((year, district.id)))?.history.size
    }
}

// If the terms are still the same, so are each size's figures, and each district has the name, the
// groups and the request that it had. Those groups have the same names.
pub proof fn same_terms_hide_no_change(
  seen: Overview,
  seen_order: Order,
  now: Overview,
  order: Order,
) {
  require Terms(seen, seen_order) == Terms(now, order)
  claim order.lines.size == seen_order.lines.size and every i, line in order.lines {
    was = seen_order.lines[i]
    line.name == was.name
      and line.price == was.price
      and line.stock == was.stock
      and line.units == was.units
  }

  claim now.plan.districts.size == seen.plan.districts.size
    and every i, district in now.plan.districts {
      was = seen.plan.districts[i]
      district.id == was.id
        and district.name == was.name
        and district.group_ids == was.group_ids
        and district.regroupings == was.regroupings
        and now.requests.get(district.id)?.history.size == seen.requests.get(was.id)?.history.size
    }

  claim every group in now.plan.groups {
    is_empty(now.plan, group.id) or seen.plan.groups.has(group)
  }
}

spec fn is_empty(plan: Plan, group_id: Text) -> Bool {
  every district in plan.districts { not district.group_ids.has(group_id) }
}
