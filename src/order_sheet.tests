// Compares the order with a slow model, which tries a storm on each group and district in turn.
import ../share/transformers { Rating }
import ./helpers { day }
import ./plan { Group }
import ./request { Line, Needs, Stamp }

type Few = Int where 0 <= it <= 12
type SizeNumber = Int where 0 <= it <= 1

data Sample { is_in: [Bool; 3], status: Status?, planned: [Few; 2], spares: [Few; 2] }

const prices: [Usd; 2] = [2000.25, 3500]

fn plan_for(samples: [Sample], stock: [Few; 2]) -> Plan {
  Plan {
    due: day("2027-04-30"),
    sizes: List.filled_by(2, i => TransformerSize {
      id: "{i}",
      rating: Rating { kva: 25, mounting: :pole },
      price: prices[i],
      stock: stock[i],
    }),
    districts: List.filled_by(samples.size, i => {
      District {
        id: "{i}",
        name: "District {i}",
        group_ids: [0, 1, 2].filter(group => samples[i].is_in[group]).map(group => Text("{group}")),
      }
    }),
    groups: List.filled_by(3, i => Group { id: "{i}", name: "Group {i}" }),
  }
}

fn requests_for(samples: [Sample]) -> Map<Text, Request> {
  var requests = Map<Text, Request>()
  for number, sample in samples {
    status = sample.status else continue
    lines =
      [1, 0].map(i => Line { size_id: "{i}", planned: sample.planned[i], spares: sample.spares[i] })
    handed_in = Stamp { user_id: "", at: Moment.epoch() }
    requests["{number}"] = Request { status, needs: Needs { lines }, handed_in, history: [] }
  }

  requests
}

// The spares that each storm would call for: three groups', and those of the districts in none.
fn storms(samples: [Sample], size: SizeNumber) -> List<Int> {
  [0, 1, 2].map(group => samples.filter(it => it.is_in[group]).sum(it => Int(it.spares[size])))
    + samples.filter(it => not it.is_in.has(true)).map(it => Int(it.spares[size]))
}

// Buys one transformer at a time, until no storm leaves anyone short.
fn least_order(samples: [Sample], size: SizeNumber, stock: Int) -> Int {
  var bought = 0
  for spares in storms(samples, size) {
    while stock + bought < samples.sum(it => Int(it.planned[size])) + spares { bought += 1 }
  }

  bought
}

test "the order is the least that covers any one storm" (
  samples: List<Sample>,
  stock: [Few; 2],
  basis: Basis,
) {
  order = work_out(plan_for(samples, stock), requests_for(samples), basis)
  counted = samples.filter(
    it => it.status is some(:accepted) or (it.status is some(:handed_in) and basis is :preview)
  )
  expect order.counted_districts == counted.size
    and order.left_out.size == samples.size - counted.size

  pooled = [0, 1].map(i => least_order(counted, i, stock[i]))
  separate =
    [0, 1].map(i => max(0, counted.sum(it => Int(it.planned[i]) + it.spares[i]) - stock[i]))
  expect order.lines.map(line => line.units.order) == pooled
  expect order.units == pooled.sum() and order.separate_units == separate.sum()
  expect order.cost == prices[0] * pooled[0] + prices[1] * pooled[1]
  expect order.separate_cost == prices[0] * separate[0] + prices[1] * separate[1]
  expect order.savings == order.separate_cost - order.cost

  for size, line in order.lines {
    expect (line.bars.first()?.spares else 0) == line.units.reserve
    expect line.bars.map(bar => bar.spares)
      == storms(counted, size).filter(spares => spares > 0).sorted().reversed()
  }
}

test "a group adds just what the order would cost less without it" (
  samples: List<Sample>,
  stock: [Few; 2],
  basis: Basis,
) {
  (plan, requests) = (plan_for(samples, stock), requests_for(samples))
  savings = [0, 1, 2].map(group => {
    var rest = samples.map(sample => copy sample)
    for edit sample in rest { sample.is_in[group] = false }
    work_out(plan, requests, basis).cost - work_out(plan_for(rest, stock), requests, basis).cost
  })

  expect added_costs(plan, requests, basis) == savings
}

test "a district on its own isn't taken for a group that has the same id" {
  samples = [
    Sample { is_in: [false, false, false], status: :accepted, planned: [0, 0], spares: [4, 0] },
    Sample { is_in: [true, false, false], status: :accepted, planned: [0, 0], spares: [5, 0] },
  ]

  expect work_out(plan_for(samples, [0, 0]), requests_for(samples), :accepted).units == 5
}

test "the largest year that's allowed, at the highest prices, still adds up" {
  set_time_limit(120s)
  rating = Rating { kva: 25, mounting: :pole }
  sizes = List.filled_by(plan.max_sizes, i => TransformerSize {
    id: "{i}",
    rating,
    price: 10_000_000,
    stock: 0,
  })

  districts = List.filled_by(plan.max_districts, i => District { id: "{i}", name: "{i}" })
  request = Request {
    status: :accepted,
    needs: Needs {
      lines: sizes.map(size => Line { size_id: size.id, planned: 9_999, spares: 9_999 }),
    },
    handed_in: Stamp { user_id: "", at: Moment.epoch() },
    history: [],
  }

  requests = Map.of(districts, district => (Text(district.id), copy request))
  order = work_out(Plan { due: day("2027-04-30"), sizes, districts }, requests, :accepted)
  expect order.units == 100 * 201 * 9_999 and order.separate_cost == 3_999_600_000_000_000
}
