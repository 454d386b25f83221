// An engineer's own request.
import icons
import ../../src/worksheet
import ./layout { Blank }
import ./shell { YearShell }
import ./worksheet_form { WorksheetForm }

view WorksheetScreen(year: Int) at "/years/{year}/ours" in YearShell {
  live found = await Server.worksheet.open(year)

  <title>"Our request for {year}"</title>
  if @found is some(sheet) {
    <header><h1>"{sheet.district}'s request for {year}"</h1></header>
    if sheet.sizes.is_empty() {
      <Blank icon={icons.hourglass} title="There's nothing to ask for yet">
        <p>"The form will be here once procurement has listed the transformer sizes."</p>
      </Blank>
    } else {
      <WorksheetForm year={year} sheet={sheet} key={sheet.district_id}/>
    }
  } else {
    <Blank icon={icons.map_pin} title="You have no district for {year}">
      <p>"A procurement officer can give you one. Its request will then be here."</p>
    </Blank>
  }
}
