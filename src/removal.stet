// What removing a storm group does to a plan and to its order's cost, for the claims in
// groups.stet. Like brief.stet, this calls none of the code that works those out.
import ./brief { is_line_for, is_order_for, planned, saved_shares, spares, storm_spares }
import ./order_sheet { Basis, Order, OrderLine, Share }
import ./plan { District, Group, Plan, TransformerSize }
import ./state { State }

// Whether `after` is `before` without one group, whose districts keep their others.
pub spec fn is_without(after: Plan, before: Plan, removed: Text) -> Bool {
  after.sizes == before.sizes
    and after.groups == before.groups.filter(group => group.id != removed)
    and after.districts.size == before.districts.size
    and every i, district in after.districts { has_left(district, before.districts[i], removed) }
}

spec fn has_left(after: District, before: District, removed: Text) -> Bool {
  after.id == before.id and every id: Text {
    after.group_ids.has(id) == (before.group_ids.has(id) and id != removed)
  }
}

// In cents. `removal_saves_what_the_group_adds` shows that this deserves its name.
pub spec fn added_cost(id: Text, plan: Plan, shares: [Share]) -> Int {
  plan.sizes.sum(size => size.price.units * added_units(id, size, plan.groups, shares))
}

pub spec fn added_units(id: Text, size: TransformerSize, groups: [Group], shares: [Share]) -> Int {
  units_without(none, size, groups, shares) - units_without(id, size, groups, shares)
}

// What's ordered of one size if a group, or else none, is left out.
pub spec fn units_without(
  removed: Text?,
  size: TransformerSize,
  groups: [Group],
  shares: [Share],
) -> Int {
  max(
    0,
    shares.sum(it => planned(it.needs, size))
      + reserve_without(removed, size, groups, shares)
      - size.stock,
  )
}

pub spec fn reserve_without(
  removed: Text?,
  size: TransformerSize,
  groups: [Group],
  shares: [Share],
) -> Int {
  storms =
    groups.map(group => if group.id == removed { 0 } else { storm_spares(group.id, size, shares) })
  alone = shares.map(it => if it.district.group_ids.all(id => id == removed) {
    spares(it.needs, size)
  } else {
    0
  })

  max(largest(storms), largest(alone))
}

pub spec fn largest(numbers: [Int]) -> Int {
  claim result >= 0 and every number in numbers { number <= result }
  claim result == 0 or numbers.has(result)

  if numbers.size == 0 { 0 } else { max(numbers[0], largest(numbers[1..])) }
}

// Take the brief's order for a plan, and its order for the same requests once a group is removed.
// Their costs differ by just what that group adds.
pub proof fn removal_saves_what_the_group_adds(
  db: State,
  year: Int,
  basis: Basis,
  removed: Text,
  before: Plan,
  order_before: Order,
  after: Plan,
  order_after: Order,
) {
  require is_without(after, before, removed)
  require is_order_for(order_before, before, saved_shares(db, year, before.districts, basis))
  require is_order_for(order_after, after, saved_shares(db, year, after.districts, basis))
  claim order_before.cost.units - order_after.cost.units
    == added_cost(removed, before, saved_shares(db, year, before.districts, basis))

  spec shares = saved_shares(db, year, before.districts, basis)
  spec shares_after = saved_shares(db, year, after.districts, basis)
  shares_leave_too(db, year, basis, removed, before.districts, after.districts)
  prove every i, size in before.sizes {
    order_before.lines[i].cost.units - order_after.lines[i].cost.units
      == size.price.units * added_units(removed, size, before.groups, shares)
  } by {
    line_with_all(order_before.lines[i], size, before.groups, shares)
    line_without(order_after.lines[i], size, removed, before.groups, shares, shares_after)
  }
}

spec fn have_left(after: [Share], before: [Share], removed: Text) -> Bool {
  after.size == before.size and every i, it in after {
    it.needs == before[i].needs and has_left(it.district, before[i].district, removed)
  }
}

proof fn shares_leave_too(
  db: State,
  year: Int,
  basis: Basis,
  removed: Text,
  before: [District],
  after: [District],
) {
  require after.size == before.size
    and every i, district in after { has_left(district, before[i], removed) }
  claim have_left(
    saved_shares(db, year, after, basis),
    saved_shares(db, year, before, basis),
    removed,
  )

  if before.size > 0 {
    last = before.size - 1
    shares_leave_too(db, year, basis, removed, before[..last], after[..last])
  }
}

proof fn line_with_all(line: OrderLine, size: TransformerSize, groups: [Group], shares: [Share]) {
  require is_line_for(line, size, groups, shares)
  claim line.units.order == units_without(none, size, groups, shares)

  prove line.units.reserve == reserve_without(none, size, groups, shares)
}

proof fn line_without(
  line: OrderLine,
  size: TransformerSize,
  removed: Text,
  groups: [Group],
  before: [Share],
  after: [Share],
) {
  require have_left(after, before, removed)
  require is_line_for(line, size, groups.filter(group => group.id != removed), after)
  claim line.units.order == units_without(removed, size, groups, before)

  prove every group in groups {
    group.id == removed
      or storm_spares(group.id, size, after) == storm_spares(group.id, size, before)
  }

  prove every i, it in after {
    (it.district.group_ids.size == 0) == before[i].district.group_ids.all(id => id == removed)
  }

  prove line.units.reserve == reserve_without(removed, size, groups, before)
}
