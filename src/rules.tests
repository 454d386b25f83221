// These tests break each rule in `State.rules` on purpose. The mutations never do, so nothing else
// would notice if a rule were weakened or removed.
import server/saved_state
import ../share/transformers { Rating }
import ./plan { District, Plan, TransformerSize }
import ./request { Event, Line, Needs, SavedDraft, Stamp, Status }
import ./years { day }

// Ann works in Coast, and Bo in Hills. Olga worked in Coast before she became an officer.
fn sample() -> State {
  var db = State {}
  districts = ["coast", "hills"].map(id => District { id, name: id })
  small = TransformerSize {
    id: "small",
    rating: Rating { kva: 25, mounting: :pole },
    price: 2000,
    stock: 0,
  }

  db.plans.put(2028, Plan { due: day("2027-04-30"), sizes: [small], districts })
  for (user_id, district_id) in [("ann", "coast"), ("bo", "hills"), ("olga", "coast")] {
    db.postings.put(user_id, district_id)
  }

  db.drafts.put(coast, draft_of(1))
  db
}

const coast: (Int, Text) = (2028, "coast")

fn spares(count: Int) -> Needs { Needs { lines: [Line { size_id: "small", spares: count }] } }

fn draft_of(count: Int) -> Private<SavedDraft> {
  Private("coast", SavedDraft { needs: spares(count) })
}

// Olga is the only officer.
fn is_allowed(before: State, user_id: Str, make_edit: fn(edit State)) -> Bool {
  role = if user_id == "olga" { Role.officer } else { Role.engineer }
  var after = copy before, tx = saved_state.fake_tx(user_id, Moment.epoch(), role.rank())
  make_edit(edit after)
  saved_state.run_rules(before, after, edit tx)
  tx.broken_rule is none
}

test "only an officer can set someone else's name" {
  expect is_allowed(State {}, each("ann", "olga"), db => db.names.put("ann", "Ann"))
  expect not is_allowed(State {}, "bo", db => db.names.put("ann", "Ann"))
}

test "only an officer changes a year's plan" {
  user_id = each("ann", "olga")
  is_saved =
    is_allowed(State {}, user_id, db => db.plans.put(2028, Plan { due: day("2027-04-30") }))
  expect is_saved == (user_id == "olga")
}

test "only an officer says who works where" {
  user_id = each("ann", "olga")
  expect is_allowed(State {}, user_id, db => db.postings.put("ann", "coast")) == (user_id == "olga")
}

test "only a district's engineers change its draft" {
  user_id = each("ann", "bo", "olga", "stranger")
  is_edited = is_allowed(sample(), user_id, db => db.drafts.put(coast, draft_of(2)))
  expect is_edited == (user_id == "ann")
  expect is_allowed(sample(), user_id, db => db.drafts.remove(coast)) == (user_id == "ann")
}

// Gives Coast's request a status and a number of spares, and adds to its history.
fn set_request(edit db: State, status: Status, count: Int, author: Str = "ann") {
  stamp = Stamp { user_id: author, at: Moment.epoch() }
  var history = inside(db.requests.get(coast))?.history else []
  history.push(Event { step: :handed_in(spares(count)), stamp })
  db.requests.put(coast, Private("coast", Request {
    status,
    needs: spares(count),
    handed_in: stamp,
    history,
  }))
}

fn with_request(status: Status) -> State {
  var db = sample()
  set_request(edit db, status, 1)
  db
}

test "only a district's engineers hand in its request, and they can't change it afterward" {
  user_id = each("ann", "bo", "olga")
  expect is_allowed(sample(), user_id, db => set_request(edit db, :handed_in, 2))
    == (user_id == "ann")

  status = each(Status.handed_in, :accepted, :returned)
  is_changed = is_allowed(with_request(status), "ann", db => set_request(edit db, :handed_in, 2))
  expect is_changed == (status is :returned)
}

test "only an officer decides on a request, as it was handed in, and nobody accepts their own" {
  (waiting, decision) = (with_request(:handed_in), each(Status.accepted, :returned))
  expect is_allowed(waiting, "olga", db => set_request(edit db, decision, 1))
  expect not is_allowed(waiting, each("ann", "bo"), db => set_request(edit db, decision, 1))
  expect not is_allowed(waiting, "olga", db => set_request(edit db, decision, 2))
  expect not is_allowed(sample(), "olga", db => set_request(edit db, decision, 1))
  expect not is_allowed(with_request(:returned), "olga", db => set_request(edit db, decision, 1))

  var olgas_own = sample()
  set_request(edit olgas_own, :handed_in, 1, author: "olga")
  is_decided =
    is_allowed(olgas_own, "olga", db => set_request(edit db, decision, 1, author: "olga"))
  expect is_decided == (decision is :returned)
}

test "a request's history is only ever added to" {
  expect not is_allowed(
    with_request(:handed_in),
    each("ann", "olga"),
    db => db.requests.remove(coast),
  )
  expect not is_allowed(with_request(:returned), "ann", db => {
    db.requests.remove(coast)
    set_request(edit db, :handed_in, 2)
    set_request(edit db, :handed_in, 2)
  })
}

fn change_plan(edit db: State, change: fn(edit Plan)) { _ = db.plans.update(2028, change) }

test "what a request asks for stays in the plan" {
  status = each(Status.handed_in, :accepted, :returned)
  before = with_request(status)
  expect not is_allowed(before, "olga", db => change_plan(edit db, plan => plan.districts.clear()))
  expect is_allowed(before, "olga", db => change_plan(edit db, plan => plan.sizes.clear()))
    == (status is :returned)

  var without_sizes = sample()
  change_plan(edit without_sizes, plan => plan.sizes.clear())
  expect not is_allowed(without_sizes, "ann", db => set_request(edit db, :handed_in, 2))
}

fn sign_off(edit db: State) {
  change_plan(edit db, plan => {
    plan.sign_off = Stamp { user_id: "olga", at: Moment.epoch() }
  })
}

test "an order isn't made final while a request is waiting" {
  status = each(Status.handed_in, :accepted, :returned)
  expect is_allowed(with_request(status), "olga", sign_off) == (status is not :handed_in)
}

test "while an order is final, nothing in its year changes" {
  var signed = with_request(:accepted)
  sign_off(edit signed)
  expect not is_allowed(signed, "olga", db => set_request(edit db, :returned, 1))
  expect not is_allowed(signed, "ann", db => db.drafts.put(coast, draft_of(2)))
  expect not is_allowed(signed, "olga", db => change_plan(edit db, plan => {
    plan.sizes[0].stock = 9
  }))

  stock = each(0, 9)
  is_reopened = is_allowed(signed, "olga", db => change_plan(edit db, plan => {
    plan.sign_off = none
    plan.sizes[0].stock = stock
  }))

  expect is_reopened == (stock == 0)
}

test "a final order isn't reopened once the next year is started" {
  var signed = sample()
  sign_off(edit signed)
  signed.plans.put(2029, Plan { due: day("2028-04-30") })
  expect not is_allowed(signed, "olga", db => change_plan(edit db, plan => {
    plan.sign_off = none
  }))
}
