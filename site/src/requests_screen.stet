// Where each district's request stands.
import ../../src/years
import ./due { DueDate, DueDateDialog }
import ./shell { YearShell }

view RequestsScreen(year: Int) at "/years/{year}" in YearShell {
  live home = await Server.years.home()
  var is_moving_due = false

  <title>"Requests for {year}"</title>

  shown = @home.years.first_where(it => it.number == year) else return

  <header>
    <hgroup><h1>"Requests for {year}"</h1><p><DueDate due={shown.due}/></p></hgroup>
    if @home.is_officer {
      <button on.click={@is_moving_due = true}>"Change due date"</button>
    }
  </header>
  if @is_moving_due {
    <DueDateDialog year={year} due={shown.due} on.close={@is_moving_due = false}/>
  }
}
