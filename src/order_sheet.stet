// Works out a year's order from its plan and its requests.
import ../share/transformers { Usd }
import ./plan { District, Plan, TransformerSize }
import ./pooling { Ask, Pooled, Zone }
import ./request { Request, Status }

// The real order has only the accepted requests. A preview adds those that are waiting for review.
pub type Basis = accepted | preview

table counts(basis: Basis, status: Status) -> Bool {
  _        | :accepted  => true
  :preview | :handed_in => true
  _        | _          => false
}

// The spares of one size that a storm group, or a district on its own, asks for.
pub data ZoneNeed { name: Text, is_group: Bool, spares: Int }

// `zones` has those that ask for spares, the neediest first.
pub data OrderLine {
  size_id: Text,
  name: Text,
  price: Usd,
  stock: Int,
  units: Pooled,
  cost: Usd,
  savings: Usd,
  zones: List<ZoneNeed>,
}

// A district whose needs aren't in the order. `status` is none if it has handed in nothing.
pub data LeftOut { district: Text, status: Status? }

pub data Order {
  lines: List<OrderLine>,
  units: Int,
  cost: Usd,
  separate_units: Int,
  separate_cost: Usd,
  savings: Usd,
  counted_districts: Int,
  left_out: List<LeftOut>,
}

// `requests` is by district id.
pub fn work_out(plan: Plan, requests: Map<Text, Request>, basis: Basis) -> Order {
  var counted = List<(District, Request)>(), left_out = List<LeftOut>()
  for district in plan.districts {
    found = requests.get(district.id)
    if found is some(request) and counts(basis, request.status) {
      counted.push((district, request))
    } else {
      left_out.push(LeftOut { district: district.name, status: found?.status })
    }
  }

  lines = plan.sizes.map(size => {
    order_line(plan, size, counted.map(((district, request)) => ask(district, request, size.id)))
  })

  (cost, savings) = (lines.sum(line => line.cost), lines.sum(line => line.savings))
  Order {
    lines,
    units: lines.sum(line => line.units.order),
    cost,
    separate_units: lines.sum(line => line.units.separate),
    separate_cost: cost + savings,
    savings,
    counted_districts: counted.size,
    left_out,
  }
}

fn ask(district: District, request: Request, size_id: Str) -> Ask {
  line = request.needs.line(size_id)
  Ask {
    district_id: district.id,
    group_id: district.group_id,
    planned: line.planned,
    spares: line.spares,
  }
}

fn order_line(plan: Plan, size: TransformerSize, asks: [Ask]) -> OrderLine {
  units = pooling.pool(asks, size.stock)
  OrderLine {
    size_id: size.id,
    name: size.rating.label(),
    price: size.price,
    stock: size.stock,
    units,
    cost: size.price * units.order,
    savings: size.price * (units.separate - units.order),
    zones: zone_needs(plan, asks),
  }
}

fn zone_needs(plan: Plan, asks: [Ask]) -> List<ZoneNeed> {
  var needs = List<ZoneNeed>()
  for (zone, name) in zones(plan) {
    spares = pooling.spares_in(zone, asks)
    if spares > 0 {
      needs.push(ZoneNeed { name, is_group: zone is :group(_), spares })
    }
  }

  needs.sorted_by(need => -need.spares)
}

// Everything that one storm could hit, with its name.
fn zones(plan: Plan) -> List<(Zone, Text)> {
  on_their_own = plan.districts.filter(district => district.group_id is none)
  plan.groups.map(group => (Zone.group(group.id), Text(group.name)))
    + on_their_own.map(district => (Zone.alone(district.id), Text(district.name)))
}
