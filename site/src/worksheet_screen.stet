// An engineer's own request.
import icons
import ../../src/worksheet
import ./due { DueDate }
import ./layout { Blank }
import ./request_details { RequestDetails, StatusBadge }
import ./shell { YearShell }
import ./worksheet_form { WorksheetForm }

view WorksheetScreen(year: Int) at "/years/{year}/ours" in YearShell {
  live found = await Server.worksheet.open(year)

  <title>"Our request for {year}"</title>
  if @found is some(sheet) {
    <header>
      <hgroup>
        <h1>"{sheet.district}'s request for {year}"</h1>
        <p class="row">
          <StatusBadge status={sheet.request?.status}/>
          if sheet.request is none { <DueDate due={sheet.due}/> }
        </p>
      </hgroup>
    </header>
    if sheet.request is some(request) {
      <RequestDetails request={request}/>
    } else if sheet.sizes.is_empty() {
      <Blank icon={icons.hourglass} title="There's nothing to ask for yet">
        <p>"The form will be here once procurement has listed the transformer sizes."</p>
      </Blank>
    } else {
      <WorksheetForm year={year} sheet={sheet} key={sheet.district_id}/>
    }
  } else {
    <Blank icon={icons.map_pin} title="You have no district for {year}">
      <p>"A procurement officer can give you one. Its request will then be here."</p>
    </Blank>
  }
}
