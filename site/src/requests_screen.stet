// Where each district's request stands.
import fields
import icons
import extra/data_table { Column }
import ../../src/request { Status }
import ../../src/requests { Standing }
import ../../src/years
import ./due { DueDate, DueDateDialog }
import ./figures { day_of }
import ./layout { Blank }
import ./request_labels { StatusBadge }
import ./sealed { LastYearSealed, Sealed }
import ./shell { YearShell }
import ./tables { one_page }

view RequestsScreen(year: Int) at "/years/{year}" in YearShell {
  live home = await Server.years.home()
  live found = await Server.requests.list(year)
  live is_open = await Server.years.is_open(year)
  live is_last_year_sealed = await Server.requests.is_last_year_sealed(year)
  var is_moving_due = false

  <title>"Requests for {year}"</title>

  shown = @home.years.first_where(it => it.number == year) else return
  has_last_year = @home.years.any(it => it.number == year - 1)

  <header>
    <hgroup>
      <h1>"Requests for {year}"</h1>if @is_open { <p><DueDate due={shown.due}/></p> }
    </hgroup>
    if @home.is_officer and @is_open {
      <button on.click={@is_moving_due = true}>"Change due date"</button>
    }
  </header>
  match @found {
    none => <Sealed year={year}/>
    some(standings) if standings.is_empty() => <FirstSteps year={year}/>
    some(standings) => {
      <Progress standings={standings}/>
      if @is_last_year_sealed { <LastYearSealed year={year}/> }
      <StandingTable year={year} standings={standings} has_last_year={has_last_year}/>
    }
  }
  if @is_moving_due {
    <DueDateDialog year={year} due={shown.due} on.close={@is_moving_due = false}/>
  }
}

view FirstSteps(year: Int) {
  <Blank icon={icons.list_checks} title="Three steps before requests come in">
    <ol class="first-steps">
      <li>
        <a href="/years/{year}/sizes">"List the transformer sizes"</a> ", with prices and stock."
      </li>
      <li><a href="/years/{year}/districts">"Add the districts"</a> "."</li>
      <li><a href="/people">"Invite an engineer"</a> " for each district."</li>
    </ol>
  </Blank>
}

view Progress(standings: List<Standing>) {
  fn count(status: Status?) -> Int { standings.count(standing => standing.status == status) }

  <dl class="stats standings">
    <div class="is-accepted">
      <dt>"Accepted"</dt><dd>"{count(some(:accepted))} of {standings.size}"</dd>
    </div>
    <div class="is-handed_in"><dt>"Waiting for review"</dt><dd>{count(some(:handed_in))}</dd></div>
    <div class="is-returned"><dt>"Returned"</dt><dd>{count(some(:returned))}</dd></div>
    <div><dt>"Not handed in"</dt><dd>{count(none)}</dd></div>
  </dl>
}

data StandingRow { standing: Standing }
StandingRow is fields.Fields

view StandingTable(year: Int, standings: List<Standing>, has_last_year: Bool) {
  live rows = standings.map(standing => StandingRow { standing })
  live this_years_columns = [
    data_table.column("standing.district", "District"),
    data_table.column("standing.status", "Status", cell_class: "card-top"),
    data_table.column("standing.handed_in_at", "Handed in"),
    data_table.column("standing.totals.planned", "Planned"),
    data_table.column("standing.totals.spares", "Spares"),
  ]
  live last_years_columns: List<Column> = [
    data_table.column("standing.last_year.planned", "Planned last year"),
    data_table.column("standing.last_year.spares", "Spares last year"),
  ]

  // A column that's only hidden would still be offered under "Sort by" on a phone.
  live columns = @this_years_columns + if has_last_year { @last_years_columns } else { [] }
  live page = one_page(@rows, row => row.standing.district_id, @columns)

  <data_table.Table table={@page.table} label="Requests" class="standing-table">
    view cell(row, field) {
      standing = row.standing
      match field {
        "standing.district" => <a
          class="row-link"
          href="/years/{year}/requests/{standing.district_id}"
        >
          {standing.district}
        </a>
        "standing.status" => <StatusBadge status={standing.status}/>
        "standing.handed_in_at" => "{standing.handed_in_at.map(day_of) else ""}"
        else => "{@page.table.cell_text(row, field)}"
      }
    }
  </data_table.Table>
}
