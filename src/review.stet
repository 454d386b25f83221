// Accepting and returning requests.
import calls { Seen }
import server/backend { Staff, Tx }
import server/private_rows { Private }
import ./access
import ./request { Event, Reason, Stamp }
import ./roles { Role }
import ./rules { inside }
import ./state { State }

// Each change to a request adds one event, so it's unchanged if it has as many as were seen.
// The claims name the caller's rank, since a proof doesn't know that `Staff` has an officer's.
spec fn is_current(revision: Seen<Int>, db: State, year: Int, district_id: Text) -> Bool {
  inside(db.requests.row((year, district_id)))?.history.size == revision.value
}

// `revision` is the one that the officer was shown, so they can't accept figures unread.
export mutation accept(
  officer: Staff,
  edit db: State,
  edit tx: Tx,
  year: Int,
  district_id: Text,
  revision: Seen<Int>,
) {
  claim if succeeds and officer.role >= Role.officer.rank() {
    is_current(revision, old db, year, district_id)
  }

  var request = access.request_to_review(db, officer, year, district_id)
  revision.check_unchanged(request.revision())
  if request.status is not :handed_in {
    fail calls.invalid("That request isn't waiting for review.")
  }

  if request.handed_in.user_id == tx.user_id {
    fail calls.forbidden(
      "You handed in this request yourself, so another officer has to accept it."
    )
  }

  request.status = :accepted
  request.history.push(Event { step: :accepted, stamp: Stamp(tx) })
  db.requests.put((year, district_id), Private(district_id, request))
}

export mutation send_back(
  officer: Staff,
  edit db: State,
  edit tx: Tx,
  year: Int,
  district_id: Text,
  revision: Seen<Int>,
  reason: Reason,
) {
  claim if succeeds and officer.role >= Role.officer.rank() {
    is_current(revision, old db, year, district_id)
  }

  var request = access.request_to_review(db, officer, year, district_id)
  revision.check_unchanged(request.revision())
  if request.status is :returned {
    fail calls.invalid("That request has already been returned.")
  }

  request.status = :returned
  request.history.push(Event { step: :returned(reason), stamp: Stamp(tx) })

  db.requests.put((year, district_id), Private(district_id, request))
}
