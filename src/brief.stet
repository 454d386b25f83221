// What the brief says that a year's order is, for the claims on `order_sheet.work_out` and
// `orders.show`. This calls none of the code that works it out, whose mistakes it would then share.
import ./invariants { is_valid }
import ./order_sheet { Basis, Order, OrderLine, Share }
import ./plan { District, Group, Plan, TransformerSize }
import ./request { Line, Needs, Request }
import ./rules { inside }
import ./state { State }

// ## Which requests count

// What a district brings to the order: its needs if its request counts, and otherwise nothing.
spec fn share(district: District, request: Request?, basis: Basis) -> [Share] {
  if request is some(it) and is_counted(it, basis) {
    [Share { district, needs: it.needs }]
  } else {
    []
  }
}

spec fn is_counted(request: Request, basis: Basis) -> Bool {
  request.status is :accepted or (request.status is :handed_in and basis is :preview)
}

// `requests` is by district id.
pub spec fn shares_of(
  districts: [District],
  requests: Map<Text, Request>,
  basis: Basis,
) -> [Share] {
  districts.flat_map(district => share(district, requests.get(district.id), basis))
}

pub spec fn saved_shares(db: State, year: Int, districts: [District], basis: Basis) -> [Share] {
  districts.flat_map(
    district => share(district, inside(db.requests.row((year, district.id))), basis)
  )
}

spec fn should_count(db: State, year: Int, district_id: Text, basis: Basis) -> Bool {
  inside(db.requests.row((year, district_id))) is some(request) and is_counted(request, basis)
}

// Each saved request that should count has exactly one share, and no other has any.
pub proof fn each_request_counts_once(db: State, year: Int, district_id: Text, basis: Basis) {
  require is_valid(db)
  claim if db.plans.row(year) is some(plan) {
    saved_shares(db, year, plan.districts, basis).count(it => it.district.id == district_id)
      == if should_count(db, year, district_id, basis) { 1 } else { 0 }
  }

  if db.plans.row(year) is some(plan) {
    counts_once_if_listed(db, year, plan.districts, district_id, basis)
  }
}

proof fn counts_once_if_listed(
  db: State,
  year: Int,
  districts: [District],
  district_id: Text,
  basis: Basis,
) {
  require districts.all_distinct(it => it.id)

  spec is_listed = any district in districts { district.id == district_id }
  claim saved_shares(db, year, districts, basis).count(it => it.district.id == district_id)
    == if should_count(db, year, district_id, basis) and is_listed { 1 } else { 0 }

  if districts.size > 0 {
    counts_once_if_listed(db, year, districts[..districts.size - 1], district_id, basis)
  }
}

// ## What they add up to

pub spec fn is_order_for(order: Order, plan: Plan, shares: [Share]) -> Bool {
  order.counted_districts == shares.size
    and has_right_totals(order)
    and order.lines.size == plan.sizes.size
    and every i, size in plan.sizes { is_line_for(order.lines[i], size, plan.groups, shares) }
}

pub spec fn is_line_for(
  line: OrderLine,
  size: TransformerSize,
  groups: [Group],
  shares: [Share],
) -> Bool {
  units = line.units
  line.size_id == size.id
    and line.price == size.price
    and line.stock == size.stock
    and units.planned == shares.sum(it => planned(it.needs, size))
    and units.spares == shares.sum(it => spares(it.needs, size))
    and is_largest_storm(units.reserve, size, groups, shares)
    and units.order == max(0, units.planned + units.reserve - size.stock)
    and units.separate == max(0, units.planned + units.spares - size.stock)
    and units.order <= units.separate
    and line.cost.units == size.price.units * units.order
    and line.savings.units == size.price.units * (units.separate - units.order)
}

spec fn has_right_totals(order: Order) -> Bool {
  order.units == order.lines.sum(line => line.units.order)
    and order.separate_units == order.lines.sum(line => line.units.separate)
    and order.cost.units == order.lines.sum(line => line.cost.units)
    and order.savings.units == order.lines.sum(line => line.savings.units)
    and order.separate_cost.units == order.cost.units + order.savings.units
}

// A storm hits one group, or one district that's in none.
spec fn is_largest_storm(
  reserve: Int,
  size: TransformerSize,
  groups: [Group],
  shares: [Share],
) -> Bool {
  covers_all = reserve >= 0
    and (every group in groups { storm_spares(group.id, size, shares) <= reserve })
    and (every it in shares {
      it.district.group_ids.size > 0 or spares(it.needs, size) <= reserve
    })

  is_needed = reserve == 0
    or (any group in groups { storm_spares(group.id, size, shares) == reserve })
    or (any it in shares {
      it.district.group_ids.size == 0 and spares(it.needs, size) == reserve
    })

  covers_all and is_needed
}

// A district's spares count in full in each of its groups.
pub spec fn storm_spares(group_id: Text, size: TransformerSize, shares: [Share]) -> Int {
  shares.sum(it => if it.district.group_ids.has(group_id) { spares(it.needs, size) } else { 0 })
}

pub spec fn planned(needs: Needs, size: TransformerSize) -> Int {
  at = needs.lines.find_where(line => line.size_id == size.id) else return 0
  needs.lines[at].planned
}

pub spec fn spares(needs: Needs, size: TransformerSize) -> Int {
  at = needs.lines.find_where(line => line.size_id == size.id) else return 0
  needs.lines[at].spares
}

// ## The harm that it rules out

// However the groups overlap, a storm in any that a district is in leaves enough for all the
// planned work. And if anything is ordered, some storm would use every last one.
pub proof fn covers_any_storm_and_no_more(
  db: State,
  year: Int,
  plan: Plan,
  size: TransformerSize,
  line: OrderLine,
  shares: [Share],
) {
  require is_valid(db) and identical(db.plans.row(year), some(plan))
  require is_line_for(line, size, plan.groups, shares)

  spec for_storms = size.stock + line.units.order - shares.sum(it => planned(it.needs, size))
  claim every district in plan.districts {
    every id in district.group_ids { for_storms >= storm_spares(id, size, shares) }
  }

  claim line.units.order == 0
    or for_storms == 0
    or (any group in plan.groups { for_storms == storm_spares(group.id, size, shares) })
    or (any it in shares {
      it.district.group_ids.size == 0 and for_storms == spares(it.needs, size)
    })
}

// Whatever an accepted request asks for has a line in the order, and the stock and the order cover
// it.
pub proof fn no_accepted_need_drops_out(
  db: State,
  year: Int,
  plan: Plan,
  order: Order,
  district_id: Text,
  request: Request,
  asked: Line,
) {
  require is_valid(db) and identical(db.plans.row(year), some(plan))
  require is_order_for(order, plan, saved_shares(db, year, plan.districts, :accepted))
  require identical(inside(db.requests.row((year, district_id))), some(request))
  require request.status is :accepted and request.needs.lines.has(asked)
  require asked.planned + asked.spares > 0
  claim any line in order.lines {
    line.size_id == asked.size_id and line.stock + line.units.order >= asked.planned + asked.spares
  }

  shares = saved_shares(db, year, plan.districts, :accepted)
  district_at = plan.districts.find_where(it => it.id == district_id) else return
  size_at = plan.sizes.find_where(it => it.id == asked.size_id) else return
  (district, size) = (plan.districts[district_at], plan.sizes[size_at])
  prove shares.has(Share { district, needs: request.needs })
  prove planned(request.needs, size) == asked.planned
    and spares(request.needs, size) == asked.spares
  share_at = shares.find(Share { district, needs: request.needs }) else return
  covers_share(order.lines[size_at], size, plan.groups, shares, share_at)
}

proof fn covers_share(
  line: OrderLine,
  size: TransformerSize,
  groups: [Group],
  shares: [Share],
  at: Int,
) {
  require is_line_for(line, size, groups, shares) and 0 <= at < shares.size
  require every id in shares[at].district.group_ids {
    any group in groups { group.id == id }
  }

  claim line.stock + line.units.order
    >= planned(shares[at].needs, size) + spares(shares[at].needs, size)

  prove line.units.planned >= planned(shares[at].needs, size)
}
