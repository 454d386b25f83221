// A request that has been handed in.
import fields
import locale
import extra/data_table
import ../../src/request { Status }
import ../../src/requests { ShownEvent, ShownLine, ShownRequest }
import ./request_labels { SizeName }
import ./tables { one_page }

pub view RequestDetails(request: ShownRequest) {
  <div class="with-aside">
    <LineTable lines={request.lines}/>
    <div class="card stack">
      <dl class="totals">
        <div>
          <dt class="key planned">"Planned installations"</dt>
          <Total count={request.totals.planned} last_year={request.last_year?.planned}/>
        </div>
        <div>
          <dt class="key spares">"Storm spares"</dt>
          <Total count={request.totals.spares} last_year={request.last_year?.spares}/>
        </div>
      </dl>
      if not request.note.is_blank() { <blockquote class="note">{request.note}</blockquote> }
      if not request.history.is_empty() { <History events={request.history}/> }
    </div>
  </div>
}

view Total(count: Int, last_year: Int?) {
  <dd>{count.with_commas()}</dd>
  if last_year is some(total) {
    <small class="last-year">"Last year: {total.with_commas()}"</small>
  }
}

data LineRow { line: ShownLine }
LineRow is fields.Fields

view LineTable(lines: List<ShownLine>) {
  live rows = lines.map(line => LineRow { line })
  live columns = [
    data_table.column("line.name", "Size", sortable: false),
    data_table.column("line.counts.planned", "Planned"),
    data_table.column("line.counts.spares", "Spares"),
  ]
  live page = one_page(@rows, row => row.line.size_id, @columns)

  <data_table.Table table={@page.table} label="Transformers requested" cards={false}>
    view cell(row, field) {
      line = row.line
      match field {
        "line.counts.planned" => <Figure
          count={line.counts.planned}
          earlier={line.earlier?.planned}
        />
        "line.counts.spares" => <Figure count={line.counts.spares} earlier={line.earlier?.spares}/>
        else => <SizeName name={line.name} last_year={line.last_year}/>
      }
    }
  </data_table.Table>
}

// Points out what has changed since the request was returned.
view Figure(count: Int, earlier: Int?) {
  if earlier is some(was) and was != count {
    <span class="badge warning">"was {was.with_commas()}"</span> " "
  }
  <span class.muted={count == 0}>{count.with_commas()}</span>
}

table verb(status: Status) -> Str {
  :handed_in => "Handed in"
  :accepted  => "Accepted"
  :returned  => "Returned"
}

view History(events: List<ShownEvent>) {
  <ol class="history" aria-label="History">
    for i, event in events key i {
      <li class="is-{event.status.name}">
        <strong>"{verb(event.status)} by {event.by.name}"</strong>
        <small class="muted">{locale.date_time(event.by.at)}</small>
        if not event.reason.is_empty() { <p class="note">{event.reason}</p> }
      </li>
    }
  </ol>
}
