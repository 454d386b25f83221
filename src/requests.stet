// Requests that have been handed in, as people read them.
import ./account { Byline, byline }
import ./plan { Plan }
import ./request { Event, Request, Status }
import ./state { State }

pub data ShownLine { size_id: Text, name: Text, planned: Int, spares: Int }

// `status` is the one that the event gave the request. Only a return has a reason.
pub data ShownEvent { status: Status, by: Byline, reason: Text = "" }

// The newest event comes first.
pub data ShownRequest {
  status: Status,
  lines: List<ShownLine>,
  note: Text,
  history: List<ShownEvent>,
}

pub fn show(db: State, plan: Plan, request: Request) -> ShownRequest {
  lines = plan.sizes.map(size => {
    line = request.needs.line(size.id)
    ShownLine {
      size_id: size.id,
      name: size.rating.label(),
      planned: line.planned,
      spares: line.spares,
    }
  })

  history = request.history.reversed().map(event => show_event(db, event))
  ShownRequest { status: request.status, lines, note: request.needs.note, history }
}

fn show_event(db: State, event: Event) -> ShownEvent {
  by = byline(db, event.stamp)
  match event.step {
    :handed_in(_) => ShownEvent { status: :handed_in, by }
    :accepted => ShownEvent { status: :accepted, by }
    :returned(reason) => ShownEvent { status: :returned, by, reason }
  }
}
