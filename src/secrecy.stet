// Proofs that no reply or refusal depends on a draft or a request that the caller may not see.
// Nothing calls these, but main.stet imports them, so a release has to prove them.
//
// They cover each export that an engineer can call about a year, so add any new one here.
// secrecy.tests tries every route.
import calls { Edit }
import server/backend { Tx, User }
import server/private_rows { Private }
import ./order_sheet { Basis }
import ./orders
import ./request { Needs, Request, SavedDraft }
import ./requests
import ./roles { Role }
import ./rules { inside }
import ./state { State }
import ./worksheet
import ./years

// What some district's request or draft might be instead, in any year. With none, it has none.
pub data Secret { year: Int, district_id: Text, row: Row }
pub type Row = request(Request?) | draft(SavedDraft?)

fn Secret.planted_in(self, take db: State) -> State {
  key = (@year, @district_id)
  match @row {
    :request(some(request)) => db.requests.put(key, Private(@district_id, request))
    :request(none) => db.requests.remove(key)
    :draft(some(draft)) => db.drafts.put(key, Private(@district_id, draft))
    :draft(none) => db.drafts.remove(key)
  }

  db
}

// These don't ask access.stet, or a mistake there would change the rule along with the code.
fn Secret.is_own(self, db: State, user: User) -> Bool {
  user.role < Role.officer.rank() and db.postings.get(user.id) == @district_id
}

fn is_open_to(user: User, db: State, year: Int) -> Bool {
  if user.role >= Role.officer.rank() { return true }
  own_id = db.postings.get(user.id) else return false
  inside(db.requests.get((year, own_id)))?.status is some(:handed_in) | some(:accepted)
}

// A row may only count in its own year. Another district's request then shows only to an officer or
// to an engineer whose request for that year is handed in, and its draft never does.
fn Secret.may_show_in(self, year: Int, db: State, user: User) -> Bool {
  @year == year and (@is_own(db, user) or (@row is :request(_) and is_open_to(user, db, year)))
}

// A request may also show as last year's, but only to someone who may see it in its own year, and
// to whom this year is open too.
fn Secret.may_show_beside(self, year: Int, db: State, user: User) -> Bool {
  is_last_years = @row is :request(_) and @year < year and @year + 1 == year
  is_last_years and @may_show_in(@year, db, user) and is_open_to(user, db, year)
}

type Outcome<T, E> = replied(T) | refused(E)

fn outcome<T, E>(take db: State, call: fn(edit State) -> T fails E) -> Outcome<T, E> {
  // allow(lost-edit): each call is a dry run.
  :replied(call(edit db) catch refusal { return :refused(refusal) })
}

// Makes a call with the secret and without it, and compares how it ends.
fn Secret.is_kept_by<T, E>(self, db: State, call: fn(edit State) -> T fails E) -> ProofOnly<Bool> {
  (before, after) = (outcome(copy db, call), outcome(@planted_in(copy db), call))
  proof_only(identical(before, after))
}

// ## What opens once an engineer has handed in

pub fn list_keeps(secret: Secret, db: State, user: User, year: Int) -> ProofOnly<Bool>
    fails nothing {
  claim result

  if secret.may_show_in(year, db, user) { return proof_only(true) }
  if secret.may_show_beside(year, db, user) { return proof_only(true) }
  secret.is_kept_by(db, world => requests.list(user, world, year))
}

pub fn request_keeps(
  secret: Secret,
  db: State,
  user: User,
  year: Int,
  district_id: Text,
) -> ProofOnly<Bool> fails nothing {
  claim result

  if secret.may_show_in(year, db, user) { return proof_only(true) }
  if secret.may_show_beside(year, db, user) { return proof_only(true) }
  secret.is_kept_by(db, world => requests.one(user, world, year, district_id))
}

pub fn order_keeps(
  secret: Secret,
  db: State,
  user: User,
  year: Int,
  basis: Basis,
) -> ProofOnly<Bool> fails nothing {
  claim result

  if secret.may_show_in(year, db, user) { return proof_only(true) }
  secret.is_kept_by(db, world => orders.show(user, world, year, basis))
}

// ## What never tells of another district

pub fn years_keep(secret: Secret, db: State, user: User, year: Int) -> ProofOnly<Bool>
    fails nothing {
  claim result

  secret.is_kept_by(db, world => (years.home(user, world), years.is_open(user, world, year)))
}

pub fn sealing_keeps(secret: Secret, db: State, user: User, year: Int) -> ProofOnly<Bool>
    fails nothing {
  claim result

  if secret.is_own(db, user) { return proof_only(true) }
  secret.is_kept_by(db, world => requests.is_last_year_sealed(user, world, year))
}

pub fn worksheet_keeps(secret: Secret, db: State, user: User, year: Int) -> ProofOnly<Bool>
    fails nothing {
  claim result

  if secret.is_own(db, user) { return proof_only(true) }
  secret.is_kept_by(db, world => worksheet.open(user, world, year))
}

// Last year's figures are only beside the form, and never in its fields.
pub fn form_keeps(secret: Secret, db: State, user: User, year: Int) -> ProofOnly<Bool>
    fails nothing {
  claim result

  if secret.is_own(db, user) and secret.year == year { return proof_only(true) }
  secret.is_kept_by(db, world => worksheet.open(user, world, year)?.needs)
}

// The last two also compare the rows that the call leaves, so the secret can't be copied there.
pub fn saving_keeps(
  secret: Secret,
  db: State,
  user: User,
  edit tx: Tx,
  year: Int,
  district_id: Text,
  change: Edit<Needs>,
) -> ProofOnly<Bool> fails nothing {
  claim result

  if secret.is_own(db, user) and secret.year == year { return proof_only(true) }
  secret.is_kept_by(db, world => {
    reply = worksheet.save(user, edit world, edit tx, year, district_id, change)
    (reply, world.drafts.get((year, district_id)), world.requests.get((year, district_id)))
  })
}

pub fn handing_in_keeps(
  secret: Secret,
  db: State,
  user: User,
  edit tx: Tx,
  year: Int,
  district_id: Text,
  change: Edit<Needs>,
) -> ProofOnly<Bool> fails nothing {
  claim result

  if secret.is_own(db, user) and secret.year == year { return proof_only(true) }
  secret.is_kept_by(db, world => {
    reply = worksheet.hand_in(user, edit world, edit tx, year, district_id, change)
    (reply, world.drafts.get((year, district_id)), world.requests.get((year, district_id)))
  })
}
