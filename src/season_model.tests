// A plain model of planning, written from NOTES.md. season.tests compares the server with it.
import ../share/transformers { Usd }
import ./order_sheet { Bar, Basis, LeftOut, Order, OrderLine }
import ./pooling { Pooled }
import ./request { Status }

// There are few of each, so that random steps often name the same one. They're in the app's order.
pub type Who = ann | bo | cy

pub table Place | title: Str {
  bay           | "Bay"
  coast         | "Coast"
  hills         | "Hills"
  valley        | "Valley"
}

pub table Storm | title: Str {
  gulf          | "Gulf"
  north         | "North"
  south         | "South"
}

pub table Kind | kva: Int {
  small        | 25
  medium       | 50
  large        | 75
}

pub type Few = Int where 0 <= it <= 9
pub type Cents = Int where 1 <= it <= 999_999
pub type OnHand = Int where 0 <= it <= 20
pub data Wanted { planned: Few = 0, spares: Few = 0 }
pub data Shelf { cents: Cents, stock: OnHand }

// Each is taken in the newest year.
pub type Step =
  | hand_in(Who, [Wanted; 3])
  | accept(Place)
  | send_back(Place)
  | add_size(Kind, Shelf)
  | recount(Kind, Shelf)
  | remove_size(Kind)
  | add_district(Place)
  | remove_district(Place)
  | add_group(Storm)
  | remove_group(Storm)
  | regroup(Place, Storm?, Storm?)  // from one, and to another
  | move(Who, Place?)
  | look    // The officer reads the order.
  | finish  // They make final what they last read.
  | reopen
  | start_next

pub type Refusal = invalid | not_found | forbidden

// `since` is the first of `years` that it's in, since a removed district's name can be used again.
data District {
  since: Int = 0,
  number: Int = 0,  // tells it from one that it replaced in the same year
  is_in: [Bool; 3] = [false, false, false],
  status: Status? = none,
  changes: Int = 0,  // to its request or its groups
  wanted: [Wanted; 3] = [Wanted {}, Wanted {}, Wanted {}],
}

// The defaults are how a season starts.
pub type Year {
  pub shelves: [Shelf?; 3] = [
    Shelf { cents: 200_000, stock: 3 },
    Shelf { cents: 350_000, stock: 20 },
    none,
  ],
  districts: [District?; 4] = [
    none,
    District { is_in: [true, false, false] },
    District { is_in: [true, true, false] },
    District {},
  ],
  groups: [Bool; 3] = [true, true, false],
  pub is_final: Bool = false,
}

pub type Model {
  pub years: List<Year> = [Year {}],
  pub postings: [Place?; 3] = [Place.coast, Place.hills, Place.valley],
  last_read: Year = Year {},
  districts_added: Int = 0,
}

pub fn Model.new() -> Model { Model {} }

fn need(condition: Bool, refusal: Refusal) {
  if not condition { fail refusal }
}

// Fails as the server should, and then changes nothing.
pub fn Model.apply(edit self, step: Step) {
  newest = @years.size - 1
  if step is :hand_in(who, _) { need(@postings[Int(who)] is not none, :forbidden) }
  if step is not :move(_, _) | :look {
    need(@years[newest].is_final == (step is :reopen | :start_next), :invalid)
  }

  var year = copy @years[newest]
  match step {
    :hand_in(who, wanted) => year.hand_in(@postings[Int(who)] else never, wanted)
    :accept(place) => year.decide(place, :accepted)
    :send_back(place) => year.decide(place, :returned)
    :add_size(kind, shelf) => {
      need(year.shelves[Int(kind)] is none, :invalid)
      year.shelves[Int(kind)] = shelf
    }
    :recount(kind, shelf) => {
      need(year.shelves[Int(kind)] is not none, :not_found)
      year.shelves[Int(kind)] = shelf
    }
    :remove_size(kind) => year.remove_size(kind)
    :add_district(place) => {
      need(year.districts[Int(place)] is none, :invalid)
      @districts_added += 1
      year.districts[Int(place)] = District { since: newest, number: @districts_added }
    }
    :remove_district(place) => {
      need(year.district(place).status is none, :invalid)
      year.districts[Int(place)] = none
      for edit posting in @postings {
        if posting == place { posting = none }
      }
    }
    :add_group(storm) => {
      need(not year.groups[Int(storm)], :invalid)
      year.groups[Int(storm)] = true
    }
    :remove_group(storm) => year.remove_group(storm)
    :regroup(place, from, to) => year.regroup(place, from, to)
    :move(who, to) => {
      if to is some(place) { need(year.districts[Int(place)] is not none, :invalid) }
      @postings[Int(who)] = to
    }
    :look => @last_read = year
    :finish => {
      need(year.districts.all(it => it?.status != :handed_in), :invalid)
      need(year.reads_as(@last_read), :invalid)
      year.is_final = true
    }
    :reopen => year.is_final = false
    :start_next => {
      @last_read = year.next()
      @years.push(year.next())
    }
  }

  @years[newest] = year
}

// Whether an engineer may see the order of `years[at]`.
pub fn Model.is_open_to(self, who: Who, at: Int) -> Bool {
  place = @postings[Int(who)] else return false
  own = @years.last()?.districts[Int(place)] else never
  own.since <= at and @years[at].districts[Int(place)]?.is_handed_in() == true
}

// What a district had accepted in the year before the newest, of every size.
fn Model.accepted_last_year(self, place: Place) -> [Wanted; 3]? {
  newest = @years.size - 1
  if @years[newest].districts[Int(place)]?.since == newest { return none }
  earlier = try @years[newest - 1].districts[Int(place)]
  if earlier.status == :accepted { earlier.wanted } else { none }
}

fn Model.of_listed_sizes(self, wanted: [Wanted; 3]?) -> List<Wanted?> {
  Kind.all
    .filter(kind => @years.last()?.shelves[Int(kind)] is not none)
    .map(kind => wanted.map(all => all[Int(kind)]))
}

// What an engineer's district had accepted in the year before the newest, for each size that's
// listed now. It's none if they have no district.
pub fn Model.last_years_figures(self, who: Who) -> List<Wanted?>? {
  @of_listed_sizes(@accepted_last_year(try @postings[Int(who)]))
}

// What's shown as last year's for one district. `by_size` is none until it has handed in.
pub data Comparison { totals: (Int, Int)?, by_size: List<Wanted?>? }

// Those of each district in the newest year, as an engineer sees them, or with none an officer.
pub fn Model.comparisons(self, reader: Who?) -> List<Comparison>? {
  newest = @years.size - 1
  if reader is some(who) and not @is_open_to(who, newest) { return none }
  is_sealed = reader is some(who) and newest > 0 and not @is_open_to(who, newest - 1)
  Place.all.filter_map(place => {
    district = try @years[newest].districts[Int(place)]
    wanted: [Wanted; 3]? = if is_sealed { none } else { @accepted_last_year(place) }
    Comparison {
      totals: wanted.map(all => (all.sum(it => Int(it.planned)), all.sum(it => Int(it.spares)))),
      by_size: district.status.map(_ => @of_listed_sizes(wanted)),
    }
  })
}

fn District.is_handed_in(self) -> Bool { @status is some(:handed_in) | some(:accepted) }

fn Year.district(self, place: Place) -> District {
  @districts[Int(place)] else fail Refusal.not_found
}

fn Year.hand_in(edit self, place: Place, wanted: [Wanted; 3]) {
  var district = @district(place)
  need(not district.is_handed_in() and @shelves.any(it => it is not none), :invalid)
  for at, shelf in @shelves {
    district.wanted[at] = if shelf is none { Wanted {} } else { wanted[at] }
  }

  @districts[Int(place)] = District {
    ..district,
    status: :handed_in,
    changes: district.changes + 1,
  }
}

fn Year.decide(edit self, place: Place, status: Status) {
  district = @district(place)
  need(district.status is not none, :not_found)
  need(district.is_handed_in() and district.status != status, :invalid)
  @districts[Int(place)] = District { ..district, status, changes: district.changes + 1 }
}

fn Year.remove_size(edit self, kind: Kind) {
  need(@shelves[Int(kind)] is not none, :not_found)
  @shelves[Int(kind)] = none
  for edit listed in @districts {
    if edit listed is some(district) {
      need(not district.is_handed_in() or district.wanted[Int(kind)] == Wanted {}, :invalid)
      district.wanted[Int(kind)] = Wanted {}
    }
  }
}

fn Year.regroup(edit self, place: Place, from: Storm?, to: Storm?) {
  var district = @district(place)
  if from is some(storm) { district.is_in[Int(storm)] = false }
  if to is some(storm) {
    need(@groups[Int(storm)], :not_found)
    district.is_in[Int(storm)] = true
  }

  if district.is_in != @district(place).is_in { district.changes += 1 }
  @districts[Int(place)] = district
}

fn Year.remove_group(edit self, storm: Storm) {
  need(@groups[Int(storm)], :not_found)
  @groups[Int(storm)] = false
  for edit listed in @districts {
    if edit listed is some(district) { district.is_in[Int(storm)] = false }
  }
}

fn Year.reads_as(self, other: Year) -> Bool {
  @shelves == other.shelves
    and @districts.map(it => (it?.number, it?.is_in, it?.changes))
      == other.districts.map(it => (it?.number, it?.is_in, it?.changes))
}

fn Year.next(self) -> Year {
  var next = Year { ..self, is_final: false }
  for edit shelf in next.shelves { shelf = shelf.map(it => Shelf { ..it, stock: 0 }) }
  for edit listed in next.districts {
    listed = listed.map(it => District { since: it.since, is_in: it.is_in })
  }

  next
}

// ## The order

// Its sizes have no ids, and its bars are in the order of their names.
pub fn Year.order(self, basis: Basis) -> Order {
  var counted = List<(Place, District)>(), left_out = List<LeftOut>()
  for place in Place.all {
    district = @districts[Int(place)] else continue
    if district.status == :accepted or (basis is :preview and district.is_handed_in()) {
      counted.push((place, district))
    } else {
      left_out.push(LeftOut { district: place.title, status: district.status })
    }
  }

  lines =
    Kind.all.filter_map(kind => @shelves[Int(kind)].map(shelf => line_for(kind, shelf, counted)))
  Order {
    lines,
    units: lines.sum(line => line.units.order),
    cost: lines.sum(line => line.cost),
    separate_units: lines.sum(line => line.units.separate),
    separate_cost: lines.sum(line => line.price * line.units.separate),
    savings: lines.sum(line => line.savings),
    counted_districts: counted.size,
    left_out,
  }
}

// What each group adds, by its name, which is found by removing it.
pub fn Year.added_costs(self) -> Map<Text, Usd> {
  Map.of(Storm.all.filter(storm => @groups[Int(storm)]), storm => {
    var without = copy self
    without.remove_group(storm)
    (Text(storm.title), @order(:preview).cost - without.order(:preview).cost)
  })
}

fn line_for(kind: Kind, shelf: Shelf, counted: [(Place, District)]) -> OrderLine {
  var planned = 0, spares = 0, by_name = Map<Text, Bar>()
  for (place, district) in counted {
    groups = Storm.all.filter(storm => district.is_in[Int(storm)]).map(storm => Text(storm.title))
    is_group = not groups.is_empty()
    names: List<Text> = if is_group { groups } else { [place.title] }
    for name in names {
      edit bar = by_name.get_or_insert(name, Bar { name, is_group, spares: 0 })
      bar.spares += district.wanted[Int(kind)].spares
    }

    planned += district.wanted[Int(kind)].planned
    spares += district.wanted[Int(kind)].spares
  }

  bars = by_name.values().filter(bar => bar.spares > 0).sorted_by(bar => bar.name[..])
  reserve = bars.map(it => it.spares).max() else 0
  order = max(0, planned + reserve - shelf.stock)
  separate = max(0, planned + spares - shelf.stock)
  OrderLine {
    size_id: "",
    name: "{kind.kva} kVA pole-mount",
    price: Usd.units(shelf.cents),
    stock: shelf.stock,
    units: Pooled { planned, spares, reserve, order, separate },
    cost: Usd.units(shelf.cents * order),
    savings: Usd.units(shelf.cents * (separate - order)),
    bars,
  }
}
