// The rules that every change to the saved data has to pass. `State.rules` names and applies them.
import server/private_rows { Private }
import server/saved_state { Tx }
import ./plan { Plan }
import ./request { is_handed_in, Stamp }
import ./roles { Role }
import ./state { State }

fn is_officer(tx: Tx) -> Bool { tx.role >= Role.officer.rank() }

fn is_engineer_of(district_id: Str, db: State, tx: Tx) -> Bool {
  not is_officer(tx) and db.postings.get(tx.user_id) == district_id
}

// The claim in main.stet keeps any query from calling this.
pub fn inside<T: Copy>(row: Private<T>?) -> T? {
  stored = try row
  stored.read(private_rows.read_as(stored.owner))
}

pub fn own_name(before: State, after: State, tx: Tx) -> Bool {
  after.names.all_changes(before.names, (user_id, _, _) => user_id == tx.user_id or is_officer(tx))
}

pub fn officers_plan(before: State, after: State, tx: Tx) -> Bool {
  after.plans.all_changes(before.plans, (_, _, _) => is_officer(tx))
    and after.postings.all_changes(before.postings, (_, _, _) => is_officer(tx))
}

pub fn own_drafts(before: State, after: State, tx: Tx) -> Bool {
  after.drafts.all_changes(before.drafts, ((year, district_id), _, draft) => {
    goes_with_district = draft is none and after.plans.get(year)?.has_district(district_id) == false
    is_engineer_of(district_id, before, tx) or goes_with_district
  })
}

pub fn own_hand_ins(before: State, after: State, tx: Tx) -> Bool {
  after.requests.all_changes(before.requests, ((_, district_id), old_row, new_row) => {
    request = inside(new_row) else return true
    if request.status is not :handed_in { return true }
    is_engineer_of(district_id, before, tx)
      and request.handed_in.user_id == tx.user_id
      and not is_handed_in(inside(old_row))
  })
}

pub fn officers_decide(before: State, after: State, tx: Tx) -> Bool {
  after.requests.all_changes(before.requests, (_, old_row, new_row) => {
    request = inside(new_row) else return true
    if request.status is :handed_in { return true }
    earlier = inside(old_row) else return false
    is_own_acceptance = request.status is :accepted and request.handed_in.user_id == tx.user_id
    is_as_handed_in = request.needs == earlier.needs and request.handed_in == earlier.handed_in
    is_officer(tx) and earlier.status is not :returned and is_as_handed_in and not is_own_acceptance
  })
}

pub fn history_grows(before: State, after: State) -> Bool {
  after.requests.all_changes(before.requests, (_, old_row, new_row) => {
    history = inside(new_row)?.history else return false
    earlier = inside(old_row)?.history else []
    history.size == earlier.size + 1 and history[..earlier.size] == earlier
  })
}

// This doesn't call `Stamp.new`, or a mistake there would change the rules along with the code.
fn is_stamp_of(tx: Tx, stamp: Stamp?) -> Bool {
  stamp is some(it) and it.user_id == tx.user_id and it.at == tx.now
}

pub fn history_is_true(before: State, after: State, tx: Tx) -> Bool {
  after.requests.all_changes(before.requests, (_, _, new_row) => {
    request = inside(new_row) else return true
    event = request.history.last() else return false
    is_what_happened = match event.step {
      :handed_in(needs) =>
        request.status is :handed_in and needs == request.needs and event.stamp == request.handed_in
      :accepted => request.status is :accepted
      :returned(_) => request.status is :returned
    }

    is_what_happened and is_stamp_of(tx, event.stamp)
  })
}

pub fn stamps_are_true(before: State, after: State, tx: Tx) -> Bool {
  drafts_are_stamped = after.drafts.all_changes(before.drafts, (_, _, new_row) => {
    new_row is none or is_stamp_of(tx, inside(new_row)?.saved)
  })

  drafts_are_stamped and after.plans.all_changes(before.plans, (_, _, plan) => {
    plan?.sign_off is none or is_stamp_of(tx, plan?.sign_off)
  })
}

// Reopening is the one change that's allowed, until the next year is started, and it can't bring
// any other with it.
pub fn final_years_stay(before: State, after: State) -> Bool {
  plans_stay = after.plans.all_changes(before.plans, (year, old_plan, new_plan) => {
    plan = old_plan else return true
    plan.sign_off is none
      or (new_plan == Plan { ..plan, sign_off: none } and not before.plans.has(year + 1))
  })

  plans_stay
    and after.drafts.all_changes(before.drafts, ((year, _), _, _) => not is_final(before, year))
    and after.requests.all_changes(before.requests, ((year, _), _, _) => not is_final(before, year))
}

fn is_final(db: State, year: Int) -> Bool { db.plans.get(year)?.sign_off is not none }
