// These tests break each rule in `State.rules` on purpose. The mutations never do, so nothing else
// would notice if a rule were weakened or removed.
import server/saved_state
import ../share/transformers { Rating }
import ./helpers { day }
import ./plan { District, Group, Plan, TransformerSize }
import ./request { Event, Line, Needs, Request, SavedDraft, Stamp, Status, Step }

// Ann works in Coast, and Bo in Hills. Olga worked in Coast before she became an officer.
fn sample() -> State {
  var db = State {}
  districts = ["coast", "hills"].map(id => District { id, name: id })
  small = TransformerSize {
    id: "small",
    rating: Rating { kva: 25, mounting: :pole },
    price: 2000,
    stock: 0,
  }

  db.plans.put(2028, Plan { due: day("2027-04-30"), sizes: [small], districts })
  for (user_id, district_id) in [("ann", "coast"), ("bo", "hills"), ("olga", "coast")] {
    db.postings.put(user_id, district_id)
  }

  db.drafts.put(coast, draft_of(1))
  db
}

const coast: (Int, Text) = (2028, "coast")

fn spares(count: Int) -> Needs { Needs { lines: [Line { size_id: "small", spares: count }] } }

// Every change here is made at this time.
const now = Moment.epoch() + 1h

fn stamp_of(user_id: Str) -> Stamp { Stamp { user_id, at: now } }

fn draft_of(count: Int, user_id: Str = "ann") -> Private<SavedDraft> {
  Private("coast", SavedDraft { needs: spares(count), saved: stamp_of(user_id) })
}

// Tries a change against the rule that has these words in its name. The test fails if another rule
// stops it first, since that would hide the loss of this one. Olga is the only officer.
fn allows(rule: Str, before: State, user_id: Str, make_edit: fn(edit State)) -> Bool {
  role = if user_id == "olga" { Role.officer } else { Role.engineer }
  var after = copy before, tx = saved_state.fake_tx(user_id, now, role.rank())
  make_edit(edit after)
  saved_state.run_rules(before, after, edit tx)
  broken = tx.broken_rule else return true
  expect "{broken}".contains(rule)
  false
}

test "only an officer can set someone else's name" {
  rule = "someone else's name"
  expect allows(rule, State {}, each("ann", "olga"), db => db.names.put("ann", "Ann"))
  expect not allows(rule, State {}, "bo", db => db.names.put("ann", "Ann"))
}

test "only an officer changes a year's plan" {
  (user_id, plan) = (each("ann", "olga"), Plan { due: day("2027-04-30") })
  is_saved = allows("changes a plan", State {}, user_id, db => db.plans.put(2028, plan))
  expect is_saved == (user_id == "olga")
}

test "only an officer says who works where" {
  user_id = each("ann", "olga")
  is_saved = allows("who works where", State {}, user_id, db => db.postings.put("ann", "coast"))
  expect is_saved == (user_id == "olga")
}

test "only a district's engineers change its draft" {
  (rule, user_id) = ("change its draft", each("ann", "bo", "olga", "stranger"))
  is_edited = allows(rule, sample(), user_id, db => db.drafts.put(coast, draft_of(2, user_id)))
  expect is_edited == (user_id == "ann")
  expect allows(rule, sample(), user_id, db => db.drafts.remove(coast)) == (user_id == "ann")
}

// Gives Coast's request a status and a number of spares, and adds to its history that `user_id`
// did.
fn set_request(edit db: State, user_id: Str, status: Status, count: Int, author: Str = "ann") {
  step: Step = match status {
    :handed_in => :handed_in(spares(count))
    :accepted => :accepted
    :returned => :returned("No.")
  }

  var history = inside(db.requests.get(coast))?.history else []
  history.push(Event { step, stamp: stamp_of(user_id) })
  request = Request { status, needs: spares(count), handed_in: stamp_of(author), history }
  db.requests.put(coast, Private("coast", request))
}

fn change_request(edit db: State, change: fn(edit Request)) {
  var request = inside(db.requests.get(coast)) else panic("Coast has a request")
  change(edit request)
  db.requests.put(coast, Private("coast", request))
}

fn with_request(status: Status, author: Str = "ann") -> State {
  var db = sample()
  set_request(edit db, author, status, 1, author)
  db
}

test "only a district's engineers hand in its request, and they can't change it afterward" {
  (rule, user_id) = ("hand in its request", each("ann", "bo", "olga"))
  is_taken =
    allows(rule, sample(), user_id, db => set_request(edit db, user_id, :handed_in, 2, user_id))
  expect is_taken == (user_id == "ann")
  expect not allows(rule, sample(), "ann", db => set_request(edit db, "ann", :handed_in, 2, "bo"))

  status = each(Status.handed_in, :accepted, :returned)
  is_changed =
    allows(rule, with_request(status), "ann", db => set_request(edit db, "ann", :handed_in, 2))
  expect is_changed == (status is :returned)
}

fn may_decide(
  before: State,
  user_id: Str,
  status: Status,
  count: Int,
  author: Str = "ann",
) -> Bool {
  allows("decides", before, user_id, db => set_request(edit db, user_id, status, count, author))
}

test "only an officer decides on a request, as it was handed in, and nobody accepts their own" {
  (waiting, decision) = (with_request(:handed_in), each(Status.accepted, :returned))
  expect may_decide(waiting, "olga", decision, 1)
  expect not may_decide(waiting, each("ann", "bo"), decision, 1)
  expect not may_decide(waiting, "olga", decision, 2)
  expect not may_decide(waiting, "olga", decision, 1, author: "bo")
  expect not may_decide(sample(), "olga", decision, 1)
  expect not may_decide(with_request(:returned), "olga", decision, 1)

  olgas_own = with_request(:handed_in, author: "olga")
  expect may_decide(olgas_own, "olga", decision, 1, author: "olga") == (decision is :returned)
}

test "a request's history is only ever added to" {
  (rule, returned) = ("only ever added to", with_request(:returned))
  expect not allows(rule, with_request(:handed_in), each("ann", "olga"), db => {
    db.requests.remove(coast)
  })

  expect not allows(rule, returned, "ann", db => {
    db.requests.remove(coast)
    set_request(edit db, "ann", :handed_in, 2)
    set_request(edit db, "ann", :handed_in, 2)
  })
}

test "a request's newest event says what happened, who did it and when" {
  (before, user_id, status) = each(
    (with_request(:returned), "ann", Status.handed_in),
    (with_request(:handed_in), "olga", Status.accepted),
    (with_request(:handed_in), "olga", Status.returned),
  )

  falsified = each("step", "person", "time")
  expect not allows("newest event", before, user_id, db => {
    set_request(edit db, user_id, status, 1)
    change_request(edit db, request => {
      edit event = request.history[1]
      match falsified {
        "step" => event.step = if status is :accepted { :returned("No.") } else { :accepted }
        "person" => event.stamp.user_id = "bo"
        else => event.stamp.at = Moment.epoch()
      }
    })
  })
}

test "a hand-in's event has the request's own figures and time" {
  has_other_figures = each(true, false)
  expect not allows("newest event", sample(), "ann", db => {
    set_request(edit db, "ann", :handed_in, 1)
    change_request(edit db, request => {
      if has_other_figures {
        request.needs = spares(2)
      } else {
        request.handed_in.at = Moment.epoch()
      }
    })
  })
}

fn change_plan(edit db: State, change: fn(edit Plan)) { _ = db.plans.update(2028, change) }

fn allows_plan(rule: Str, before: State, change: fn(edit Plan)) -> Bool {
  allows(rule, before, "olga", db => change_plan(edit db, change))
}

test "a draft or a final order says who saved it and when" {
  rule = "who saved it"
  for saved in [none, some(stamp_of("bo")), Stamp { user_id: "ann", at: Moment.epoch() }] {
    draft = Private("coast", SavedDraft { needs: spares(2), saved })
    expect not allows(rule, sample(), "ann", db => db.drafts.put(coast, draft))
  }

  for stamp in [stamp_of("bo"), Stamp { user_id: "olga", at: Moment.epoch() }] {
    expect not allows_plan(rule, sample(), plan => { plan.sign_off = stamp })
  }
}

test "what a request asks for stays in the plan" {
  (rule, status) = ("stays in the plan", each(Status.handed_in, :accepted, :returned))
  before = with_request(status)
  expect not allows_plan(rule, before, plan => plan.districts.clear())
  expect allows_plan(rule, before, plan => plan.sizes.clear()) == (status is :returned)

  var without_sizes = sample()
  change_plan(edit without_sizes, plan => plan.sizes.clear())
  expect not allows(rule, without_sizes, "ann", db => set_request(edit db, "ann", :handed_in, 2))
}

fn sign_off(edit plan: Plan) { plan.sign_off = stamp_of("olga") }

test "an order isn't made final while a request is waiting" {
  status = each(Status.handed_in, :accepted, :returned)
  expect allows_plan("is waiting", with_request(status), sign_off) == (status is not :handed_in)
}

test "while an order is final, nothing in its year changes" {
  rule = "nothing in its year changes"
  var signed = with_request(:accepted)
  change_plan(edit signed, sign_off)
  expect not allows(rule, signed, "olga", db => set_request(edit db, "olga", :returned, 1))
  expect not allows(rule, signed, "ann", db => db.drafts.put(coast, draft_of(2)))
  expect not allows_plan(rule, signed, plan => { plan.sizes[0].stock = 9 })

  stock = each(0, 9)
  is_reopened = allows_plan(rule, signed, plan => {
    plan.sign_off = none
    plan.sizes[0].stock = stock
  })

  expect is_reopened == (stock == 0)
}

test "a final order isn't reopened once the next year is started" {
  var signed = sample()
  change_plan(edit signed, sign_off)
  signed.plans.put(2029, Plan { due: day("2028-04-30") })
  expect not allows_plan("nothing in its year changes", signed, plan => { plan.sign_off = none })
}

// ## Invariants

const gulf = Group { id: "gulf", name: "Gulf" }

test "a plan lists nothing twice" {
  repeated = each("nothing", "size", "rating", "district", "group")
  is_saved = allows_plan("nothing twice", sample(), plan => {
    plan.sizes.push(TransformerSize {
      ..plan.sizes[0],
      id: if repeated == "size" { "small" } else { "large" },
      rating: Rating { kva: if repeated == "rating" { 25 } else { 50 }, mounting: :pole },
    })

    plan.districts.push(District {
      id: if repeated == "district" { "coast" } else { "bay" },
      name: "Bay",
    })

    plan.groups = [
      gulf,
      Group { id: if repeated == "group" { "gulf" } else { "north" }, name: "North" },
    ]
  })

  expect is_saved == (repeated == "nothing")
}

test "a district's groups exist" {
  rule = "groups exist"
  var db = sample()
  expect not allows_plan(rule, db, plan => { plan.districts[1].group_ids = ["gulf"] })
  change_plan(edit db, plan => plan.groups.push(gulf))
  expect allows_plan(rule, db, plan => { plan.districts[1].group_ids = ["gulf"] })
  change_plan(edit db, plan => { plan.districts[1].group_ids = ["gulf"] })
  expect not allows_plan(rule, db, plan => plan.groups.clear())
  expect not allows_plan(rule, db, plan => plan.districts[1].group_ids.push("north"))
}

test "a district is in at most 20 groups, once each" {
  rule = "at most 20 groups"
  var db = sample()
  ids = List.filled_by(21, i => Text("{i}"))
  change_plan(edit db, plan => { plan.groups = ids.map(id => Group { id, name: id }) })
  expect allows_plan(rule, db, plan => { plan.districts[1].group_ids = ids[..20] })
  expect not allows_plan(rule, db, plan => { plan.districts[1].group_ids = ids })
  expect not allows_plan(rule, db, plan => { plan.districts[1].group_ids = ["0", "1", "0"] })
}

test "a request has no size twice" {
  twice = Needs { lines: spares(1).lines + spares(2).lines }
  expect not allows("no size twice", sample(), "ann", db => {
    set_request(edit db, "ann", :handed_in, 1)
    change_request(edit db, request => {
      request.needs = twice
      request.history[0].step = :handed_in(twice)
    })
  })
}

test "a year that has a request keeps its plan" {
  expect not allows(
    "stays in the plan",
    with_request(:accepted),
    "olga",
    db => db.plans.remove(2028),
  )
}
