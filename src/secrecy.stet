// A proof that other districts' requests are sealed to an engineer whose own isn't handed in.
// Nothing calls this, but main.stet imports it, so a release has to prove it.
import server/backend { User }
import server/private_rows { Private }
import ./order_sheet { Basis }
import ./orders
import ./request { Request }
import ./requests
import ./roles { Role }
import ./state { State }

type Outcome<T, E> = replied(T) | refused(E)

fn outcome<T, E>(query: fn() -> T fails E) -> Outcome<T, E> {
  :replied(query() catch refusal { return :refused(refusal) })
}

// Whatever another district's request becomes, the list, each request and the order answer that
// engineer just as before. secrecy.tests tries every other route.
pub fn hides_other_requests(
  edit db: State,
  user: User,
  year: Int,
  other_id: Text,
  secret: Request,
  asked_id: Text,
  basis: Basis,
) -> ProofOnly<Bool> fails nothing {
  claim result

  own_id = db.postings.get(user.id)
  if user.role >= Role.officer.rank() or own_id == other_id { return proof_only(true) }
  if own_id is some(id) and db.requests.get((year, id)) is some(own) {
    status = own.read(private_rows.read_as(own.owner))?.status
    if status is some(:handed_in) | some(:accepted) { return proof_only(true) }
  }

  before = (
    outcome(() => requests.list(user, db, year)),
    outcome(() => requests.one(user, db, year, asked_id)),
    outcome(() => orders.show(user, db, year, basis)),
  )
  db.requests.put((year, other_id), Private(other_id, secret))
  after = (
    outcome(() => requests.list(user, db, year)),
    outcome(() => requests.one(user, db, year, asked_id)),
    outcome(() => orders.show(user, db, year, basis)),
  )
  proof_only(identical(before, after))
}
