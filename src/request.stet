// What a district asks for in one year.
import calls
import server/saved_state { Tx }
import ./plan { Plan }

pub type Count = Int where 0 <= it <= 9_999, "Enter 0 to 9,999."
pub type Note = Text where it.char_count() <= 2_000, "Keep the note to 2,000 characters."

pub data Line { key size_id: Text, planned: Count = 0, spares: Count = 0 }
pub data Needs { lines: List<Line> = [], note: Note = "" }

// A request's figures as they're shown, for one size or for all of them.
pub data Counts { planned: Int = 0, spares: Int = 0 }

// Who did something, and when.
pub data Stamp { user_id: Text, at: Moment }

pub fn Stamp.new(tx: Tx) -> Stamp { Stamp { user_id: tx.user_id, at: tx.now } }

pub data SavedDraft { needs: Needs = Needs {}, saved: Stamp? = none }

pub type Status = handed_in | accepted | returned

pub type Reason = Text
  where not it.is_blank() and it.char_count() <= 1_000,
    "Say what should change, in up to 1,000 characters."

pub type Step = handed_in(Needs) | accepted | returned(Reason)
pub data Event { step: Step, stamp: Stamp }

// A request exists once it has been handed in, and has the needs that were handed in last.
pub data Request { status: Status, needs: Needs, handed_in: Stamp, history: List<Event> }

// Every change adds to the history, so this never repeats.
pub fn Request.revision(self) -> Int { @history.size }

// A returned request may ask for a size that has since been removed, which doesn't count.
pub fn Request.totals(self, plan: Plan) -> Counts { @needs.fitted_to(plan).totals() }

// What was handed in the time before, if the request has been returned and handed in again.
pub fn Request.earlier_needs(self) -> Needs? {
  versions =
    @history.filter_map(event => if event.step is :handed_in(needs) { some(needs) } else { none })
  if versions.size < 2 { none } else { versions[versions.size - 2] }
}

// A request is in its engineers' hands until they hand it in, and again if it's returned.
pub fn is_handed_in(request: Request?) -> Bool {
  claim result == (request?.status is some(:handed_in) | some(:accepted))

  request is some(it) and it.status is not :returned
}

// A size that has no line is one that the district doesn't ask for.
pub fn Needs.line(self, size_id: Str) -> Line {
  @lines.first_where(line => line.size_id == size_id) else Line { size_id }
}

pub fn Needs.counts(self, size_id: Str) -> Counts {
  line = @line(size_id)
  Counts { planned: line.planned, spares: line.spares }
}

pub fn Needs.totals(self) -> Counts {
  Counts {
    planned: @lines.sum(line => Int(line.planned)),
    spares: @lines.sum(line => Int(line.spares)),
  }
}

// Returns these needs with one line for each of the plan's sizes, in its order.
pub fn Needs.fitted_to(self, plan: Plan) -> Needs {
  claim result.lines.size == plan.sizes.size
  claim every i, size in plan.sizes { result.lines[i].size_id == size.id }

  Needs { lines: plan.sizes.map(size => @line(size.id)), note: @note }
}

// Refuses needs from which `fitted_to` would drop a line.
pub fn Needs.check_fit(self, plan: Plan) {
  var unused = Set.of(plan.sizes.map(size => Text(size.id)))
  for line in @lines {
    if not unused.swap_remove(line.size_id) {
      fail calls.invalid("The list of sizes has changed. Reload the page to see it.")
    }
  }
}

pub fn Needs.asks_for(self, size_id: Str) -> Bool {
  @lines.any(line => line.size_id == size_id and (line.planned > 0 or line.spares > 0))
}
