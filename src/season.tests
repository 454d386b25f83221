// Plays years of planning in any order at all, and compares the server with season_model.tests.
import calls { Edit, Seen }
import server/scenarios { TestClient }
import ../share/transformers { Kva, Rating, Usd }
import ./districts { add_district, ListedDistrict }
import ./groups { add_group, remove_group }
import ./main { play }
import ./order_sheet { Order }
import ./orders { agreed, shown_order, ShownOrder }
import ./request { Needs }
import ./review
import ./season_model { Comparison, Few, Kind, Model, Shelf, Step, Storm, Wanted, Who }
import ./sizes { ListedSize, Supply }
import ./utility { Engineer, engineer, small_utility, Utility }
import ./people
import ./requests
import ./worksheet
import ./years { start_next_year }

// An id is kept when its row is removed, so a later step acts as a screen that's behind would.
type Season {
  officer: TestClient,
  engineers: List<Engineer>,
  year: Int = 2028,
  size_ids: List<Text>,
  district_ids: List<Text>,
  group_ids: List<Text>,
  last_read: ShownOrder,
}

fn Season.new() -> Season {
  Utility { officer, ann, bo } = small_utility()
  cy = engineer("cy", add_district(officer, "Valley"))
  gulf = add_group(officer, "Gulf", [ann.district_id, bo.district_id])
  north = add_group(officer, "North", [bo.district_id])
  Season {
    size_ids: officer.send(Server.sizes.list(2028)).map(size => Text(size.id)) + ["unlisted"],
    district_ids: ["unlisted", ann.district_id, bo.district_id, cy.district_id],
    group_ids: [gulf, north, "unlisted"],
    last_read: shown_order(officer),
    engineers: [ann, bo, cy],
    officer,
  }
}

fn Season.revision(self, district_id: Str) -> Seen<Int> {
  shown = @officer.send(Server.requests.one(@year, district_id)) catch e {
    expect e.kind is :not_found
    none
  }

  Seen.of(shown?.request?.revision else 0)
}

fn Season.size(self, kind: Kind) -> ListedSize {
  id = @size_ids[Int(kind)]
  @officer.send(Server.sizes.list(@year)).first_where(it => it.id == id)
    else ListedSize { id, name: "Gone", supply: Supply { price: 1, stock: 0 } }
}

fn Season.group_id(self, storm: Storm?) -> Text? { storm.map(it => Text(@group_ids[Int(it)])) }

fn supply(shelf: Shelf) -> Supply { Supply { price: Usd.units(shelf.cents), stock: shelf.stock } }

fn Season.hand_in(self, who: Who, wanted: [Wanted; 3]) {
  author = @engineers[Int(who)]
  draft = author.client.send(Server.worksheet.open(@year))?.needs else Needs {}
  var typed = copy draft
  for edit line in typed.lines {
    Wanted { planned, spares } = wanted[@size_ids.find(line.size_id) else never]
    (line.planned, line.spares) = (planned, spares)
  }

  _ = author.client.send(Server.worksheet.hand_in(@year, author.district_id, Edit.of(draft, typed)))
}

fn Season.perform(edit self, step: Step) {
  match step {
    :hand_in(who, wanted) => @hand_in(who, wanted)
    :accept(place) => {
      id = @district_ids[Int(place)]
      @officer.send(Server.review.accept(@year, id, @revision(id)))
    }
    :send_back(place) => {
      id = @district_ids[Int(place)]
      @officer.send(Server.review.send_back(@year, id, @revision(id), "No."))
    }
    :add_size(kind, shelf) => {
      rating = Rating { kva: Kva.units(kind.kva * 10), mounting: :pole }
      @size_ids[Int(kind)] = @officer.send(Server.sizes.add(@year, rating, supply(shelf)))
    }
    :recount(kind, shelf) => {
      size = @size(kind)
      _ = @officer.send(Server.sizes.update(@year, size.id, Edit.of(size.supply, supply(shelf))))
    }
    :remove_size(kind) => @officer.send(Server.sizes.remove(@year, Seen.of(@size(kind))))
    :add_district(place) =>
      @district_ids[Int(place)] = @officer.send(Server.districts.add(@year, place.title))
    :remove_district(place) => {
      id = @district_ids[Int(place)]
      listed = @officer.send(Server.districts.list(@year)).first_where(it => it.id == id)
        else ListedDistrict { id, name: "Gone", engineers: [] }
      @officer.send(Server.districts.remove(@year, Seen.of(listed)))
    }
    :add_group(storm) =>
      @group_ids[Int(storm)] = @officer.send(Server.groups.add(@year, storm.title))
    :remove_group(storm) => remove_group(@officer, @group_ids[Int(storm)], @year)
    :regroup(place, from, to) => {
      (from_id, to_id) = (@group_id(from), @group_id(to))
      @officer.send(Server.groups.regroup(@year, @district_ids[Int(place)], from_id, to_id))
    }
    :move(who, place) => {
      district_id = place.map(it => Text(@district_ids[Int(it)]))
      @officer.send(Server.people.set_district(@engineers[Int(who)].user_id, district_id))
      if district_id is some(id) { @engineers[Int(who)].district_id = id }
    }
    :look => @last_read = shown_order(@officer, @year)
    :finish => @officer.send(Server.orders.make_final(@year, agreed(@last_read)))
    :reopen => {
      signed_at = shown_order(@officer, @year).sign_off?.at else Moment.epoch()
      @officer.send(Server.orders.reopen(@year, Seen.of(signed_at)))
    }
    :start_next => {
      start_next_year(@officer, finished: @year)
      @year += 1
      @last_read = shown_order(@officer, @year)
    }
  }
}

fn as_modeled(take order: Order) -> Order {
  for edit line in order.lines {
    expect line.bars == line.bars.sorted_by(bar => -bar.spares)
    line.size_id = ""
    line.bars.sort_by(bar => bar.name[..])
  }

  order
}

fn Season.comparisons(self, reader: TestClient) -> List<Comparison>? {
  standings = try reader.send(Server.requests.list(@year))
  standings.map(standing => {
    request = reader.send(Server.requests.one(@year, standing.district_id))?.request
    if request is some(shown) { expect shown.last_year == standing.last_year }
    Comparison {
      totals: standing.last_year.map(it => (it.planned, it.spares)),
      by_size: request?.lines.map(line => {
        line.last_year.map(it => Wanted { planned: Few(it.planned), spares: Few(it.spares) })
      }),
    }
  })
}

// Compares the whole of every year's order, what its groups add, who may see it, and what's shown
// as last year's.
fn Season.compare(self, model: Model) {
  for who in Who.all {
    sheet = @engineers[Int(who)].client.send(Server.worksheet.open(@year))
    shown =
      sheet?.sizes.map(size => size.last_year.map(line => (Int(line.planned), Int(line.spares))))
    expect shown == model.last_years_figures(who)
      ?.map(it => it.map(wanted => (Int(wanted.planned), Int(wanted.spares))))
    expect @comparisons(@engineers[Int(who)].client) == model.comparisons(who)
  }

  expect @comparisons(@officer) == model.comparisons(none)
  expect as_modeled(shown_order(@officer, @year, :preview).order)
    == model.years.last()?.order(:preview)
  for at, year in model.years {
    shown = shown_order(@officer, 2028 + at)
    expect as_modeled(shown.order) == year.order(:accepted)
    expect (shown.sign_off is not none) == year.is_final
    board = @officer.send(Server.groups.board(2028 + at))
    expect Map.of(board.groups, it => (Text(it.listed.name), it.added_cost)) == year.added_costs()
    for who in Who.all {
      seen = @engineers[Int(who)].client.send(Server.orders.show(2028 + at, :accepted))
      expect seen
        == if model.is_open_to(who, at) { some(ShownOrder { ..shown, terms: none }) } else { none }
    }
  }
}

fn Season.play(edit self, edit model: Model, step: Step) {
  model.apply(step) catch refusal {
    expect @perform(step) fails e and e.kind.name == refusal.name
    return @compare(model)
  }

  @perform(step)
  @compare(model)
}

// Steps that are drawn one by one seldom get a request accepted, a size listed again or a year
// finished, so some come in runs that do.
type Turn =
  | anything([Step; 4])
  | settle(Who, [Wanted; 3], Step)
  | relist(Kind, Shelf)
  | end_year(Step, Bool)

fn Turn.steps(self, model: Model) -> List<Step> {
  match self {
    :anything(steps) => steps.map(step => copy step)
    :settle(who, wanted, then) => [
      :hand_in(who, wanted),
      :accept(model.postings[Int(who)] else :bay),
      then,
    ]
    :relist(kind, shelf) => [:remove_size(kind), :add_size(kind, shelf)]
    :end_year(meanwhile, moves_on) => [
      :look,
      meanwhile,
      :finish,
      if moves_on { :start_next } else { :reopen },
    ]
  }
}

test "in any season, the order and who may see it follow what was accepted" (turns: [Turn; 14])
    with scenarios {
  set_time_limit(5m)
  play(() => {
    var season = Season(), model = Model()
    for turn in turns {
      for step in turn.steps(model) { season.play(edit model, step) }
    }
  })
}

// Planted mistakes in these got past a short run of random seasons.
test "a season with a returned request's size, a district's name used twice, and traded spares"
    with scenarios {
  (few, many) = ([Wanted { spares: 2 }; 3], [Wanted { spares: 7 }; 3])
  steps: List<Step> = [
    :hand_in(:ann, many), :remove_size(:medium), :send_back(:coast), :remove_size(:medium),
    :hand_in(:ann, few), :hand_in(:bo, many), :hand_in(:cy, few),
    :accept(:coast), :accept(:hills), :accept(:valley), :look,
    :send_back(:coast), :send_back(:hills), :hand_in(:ann, many), :hand_in(:bo, few),
    :accept(:coast), :accept(:hills), :finish, :look, :finish, :start_next,
    :remove_district(:valley), :add_district(:valley), :move(:cy, :valley), :hand_in(:cy, many),
  ]

  play(() => {
    var season = Season(), model = Model()
    for step in steps { season.play(edit model, step) }
    expect shown_order(season.officer, 2029, :preview).order.units == 7
  })
}

test "a season in which a district is replaced by one of the same name before the sign-off"
    with scenarios {
  steps: List<Step> = [:look, :remove_district(:valley), :add_district(:valley), :finish]
  play(() => {
    var season = Season(), model = Model()
    for step in steps { season.play(edit model, step) }
    expect shown_order(season.officer, 2028).sign_off is none
  })
}

test "three seasons in which sizes, districts and engineers change between the years"
    with scenarios {
  shelf = Shelf { cents: 100, stock: 0 }
  rising = [
    Wanted { planned: 1, spares: 2 },
    Wanted { planned: 3, spares: 4 },
    Wanted { planned: 5, spares: 6 },
  ]

  steps: List<Step> = [
    :hand_in(:ann, rising), :hand_in(:bo, rising), :hand_in(:cy, rising),
    :accept(:coast), :accept(:hills), :accept(:valley), :send_back(:hills),
    :look, :finish, :start_next,
    :remove_size(:medium), :add_size(:large, shelf), :remove_district(:valley),
    :add_district(:valley), :move(:cy, :valley),
    :hand_in(:ann, rising), :hand_in(:bo, rising), :hand_in(:cy, rising), :add_size(:medium, shelf),
    :send_back(:coast), :accept(:hills), :accept(:valley), :look, :finish, :start_next,
    :hand_in(:ann, rising), :hand_in(:bo, rising), :move(:ann, :valley), :hand_in(:ann, rising),
  ]

  play(() => {
    var season = Season(), model = Model()
    for step in steps { season.play(edit model, step) }
    expect season.comparisons(season.officer)?.map(it => it.totals)
      == [none, some((6, 8)), some((6, 8))]
  })
}
