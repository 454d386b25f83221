// Works out a year's order from its plan and its requests.
import ../share/transformers { Usd }
import ./brief
import ./plan { District, Plan, TransformerSize }
import ./pooling { Ask, Demand, Pooled, Track }
import ./pooling_spec
import ./removal
import ./request { Needs, Request, Status }

// The real order has only the accepted requests. A preview adds those that are waiting for review.
pub type Basis = accepted | preview

table counts(basis: Basis, status: Status) -> Bool {
  _        | :accepted  => true
  :preview | :handed_in => true
  _        | _          => false
}

// A district whose request counts, and what that asks for.
pub data Share { district: District, needs: Needs }

// A chart's bar: the spares of one size that a storm group, or a district on its own, asks for.
pub data Bar { name: Text, is_group: Bool, spares: Int }

// `bars` has those that ask for spares, the neediest first.
pub data OrderLine {
  size_id: Text,
  name: Text,
  price: Usd,
  stock: Int,
  units: Pooled,
  cost: Usd,
  savings: Usd,
  bars: List<Bar>,
}

// A district whose needs aren't in the order. `status` is none if it has handed in nothing.
pub data LeftOut { district: Text, status: Status? }

pub data Order {
  lines: List<OrderLine>,
  units: Int,
  cost: Usd,
  separate_units: Int,
  separate_cost: Usd,
  savings: Usd,
  counted_districts: Int,
  left_out: List<LeftOut>,
}

// ## The order

// `requests` is by district id.
pub fn work_out(plan: Plan, requests: Map<Text, Request>, basis: Basis) -> Order {
  claim brief.is_order_for(result, plan, brief.shares_of(plan.districts, requests, basis))

  (shares, left_out) = sort_out(plan, requests, basis)
  tracks = tracks_of(plan, shares)
  lines = plan.sizes.map(size => order_line(plan, size, shares, tracks))
  (cost, savings) = (lines.sum(line => line.cost), lines.sum(line => line.savings))
  Order {
    lines,
    units: lines.sum(line => line.units.order),
    cost,
    separate_units: lines.sum(line => line.units.separate),
    separate_cost: cost + savings,
    savings,
    counted_districts: shares.size,
    left_out,
  }
}

fn order_line(plan: Plan, size: TransformerSize, shares: [Share], tracks: [Track]) -> OrderLine {
  proved require pooling_spec.are_tracks_of(tracks, plan, shares)
  claim brief.is_line_for(result, size, plan.groups, shares)

  demand = demand_for(plan, size, shares, tracks)
  units = demand.pool(size.stock)
  OrderLine {
    size_id: size.id,
    name: size.rating.label(),
    price: size.price,
    stock: size.stock,
    units,
    cost: size.price * units.order,
    savings: size.price * (units.separate - units.order),
    bars: bars_for(plan, shares, demand),
  }
}

fn bars_for(plan: Plan, shares: [Share], demand: Demand) -> List<Bar> {
  var bars = List<Bar>()
  for at, group in plan.groups {
    spares = demand.groups[at].spares
    if spares > 0 { bars.push(Bar { name: group.name, is_group: true, spares }) }
  }

  for at, share in shares {
    spares = demand.asks[at].spares
    if share.district.group_ids.is_empty() and spares > 0 {
      bars.push(Bar { name: share.district.name, is_group: false, spares })
    }
  }

  bars.sorted_by(bar => -bar.spares)
}

// ## What each group adds

// For each of the plan's groups, how far the order's cost would fall if it alone were removed.
pub fn added_costs(plan: Plan, requests: Map<Text, Request>, basis: Basis) -> List<Usd> {
  claim result.size == plan.groups.size and every i, group in plan.groups {
    result[i].units
      == removal.added_cost(group.id, plan, brief.shares_of(plan.districts, requests, basis))
  }

  shares = sort_out(plan, requests, basis).0
  tracks = tracks_of(plan, shares)
  by_size = plan.sizes.map(size => added_costs_of(plan, size, shares, tracks))
  prove every i, group in plan.groups {
    by_size.sum(costs => costs[i].units) == removal.added_cost(group.id, plan, shares)
  }

  List.filled_by(tracks.size, at => by_size.sum(costs => costs[at]))
}

fn added_costs_of(
  plan: Plan,
  size: TransformerSize,
  shares: [Share],
  tracks: [Track],
) -> List<Usd> {
  proved require pooling_spec.are_tracks_of(tracks, plan, shares)
  claim result.size == plan.groups.size and every i, group in plan.groups {
    result[i].units == size.price.units * removal.added_units(group.id, size, plan.groups, shares)
  }

  demand = demand_for(plan, size, shares, tracks)
  prove every id: Text? {
    pooling_spec.reserve_needed(id, demand)
      == removal.reserve_without(id, size, plan.groups, shares)
  }

  prove demand.asks.sum(it => Int(it.planned)) == shares.sum(it => brief.planned(it.needs, size))
  saved = demand.units_saved_by_removal(size.stock)
  prove every i, group in plan.groups {
    saved[i] == removal.added_units(group.id, size, plan.groups, shares)
  }

  saved.map(units => size.price * units)
}

// ## What both start from

// Parts the districts whose requests count from those that are left out.
fn sort_out(
  plan: Plan,
  requests: Map<Text, Request>,
  basis: Basis,
) -> (List<Share>, List<LeftOut>) {
  claim result.0 == brief.shares_of(plan.districts, requests, basis)

  var shares = List<Share>(), left_out = List<LeftOut>()
  for at, district in plan.districts {
    invariant shares == brief.shares_of(plan.districts[..at], requests, basis)

    found = requests.get(district.id)
    if found is some(request) and counts(basis, request.status) {
      shares.push(Share { district, needs: request.needs })
    } else {
      left_out.push(LeftOut { district: district.name, status: found?.status })
    }
  }

  (shares, left_out)
}

fn tracks_of(plan: Plan, shares: [Share]) -> List<Track> {
  claim pooling_spec.are_tracks_of(result, plan, shares)

  plan.groups.map(group => Track {
    group_id: group.id,
    hits: shares.map(share => share.district.group_ids.has(group.id)),
  })
}

fn demand_for(plan: Plan, size: TransformerSize, shares: [Share], tracks: [Track]) -> Demand {
  proved require pooling_spec.are_tracks_of(tracks, plan, shares)
  claim result.groups.size == plan.groups.size and every i, group in plan.groups {
    result.groups[i].group_id == group.id
      and result.groups[i].spares == brief.storm_spares(group.id, size, shares)
  }

  Demand(shares.map(share => ask(share, size)), tracks)
}

fn ask(share: Share, size: TransformerSize) -> Ask {
  claim result.group_ids == share.district.group_ids
  claim result.planned == brief.planned(share.needs, size)
    and result.spares == brief.spares(share.needs, size)

  line = share.needs.line(size.id)
  Ask { group_ids: share.district.group_ids, planned: line.planned, spares: line.spares }
}
