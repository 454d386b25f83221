// A request's status and its sizes' names, as several screens show them.
import ../../src/request { Counts, Status }

pub view StatusBadge(status: Status?) {
  match status {
    none => <span class="badge">"Not handed in"</span>
    some(:handed_in) => <span class="badge primary">"Waiting for review"</span>
    some(:accepted) => <span class="badge success">"Accepted"</span>
    some(:returned) => <span class="badge warning">"Returned"</span>
  }
}

// A size's name, over what the district had accepted of it last year.
pub view SizeName(name: Str, last_year: Counts?) {
  <div class="size-name">
    {name}
    if last_year is some(counts) {
      <small class="muted">
        "Last year: {counts.planned.with_commas()} planned, {counts.spares.with_noun("spare", "spares")}"
      </small>
    }
  </div>
}
