// An engineer's own request.
import icons
import ../../src/worksheet { Worksheet }
import ../../src/years
import ./due { DueDate }
import ./layout { Blank }
import ./request_details { RequestDetails }
import ./request_labels { StatusBadge }
import ./shell { YearShell }
import ./worksheet_form { WorksheetForm }

view WorksheetScreen(year: Int) at "/years/{year}/ours" in YearShell {
  live found = await Server.worksheet.open(year)
  live is_open = await Server.years.is_open(year)

  <title>"Our request for {year}"</title>
  if @found is some(sheet) {
    <OwnRequest year={year} sheet={sheet} is_open={@is_open}/>
  } else {
    <Blank icon={icons.map_pin} title="You have no district for {year}">
      <p>"A procurement officer can give you one. Its request will then be here."</p>
    </Blank>
  }
}

view OwnRequest(year: Int, sheet: Worksheet, is_open: Bool) {
  live status = sheet.request?.status
  live is_ours_to_edit = is_open and @status is none | some(:returned)

  <header>
    <hgroup>
      <h1>"{sheet.district}'s request for {year}"</h1>
      <p class="row">
        <StatusBadge status={@status}/>
        if @is_ours_to_edit { <DueDate due={sheet.due}/> }
      </p>
    </hgroup>
  </header>
  if not @is_ours_to_edit and sheet.request is some(request) {
    <RequestDetails request={request}/>
  } else if not is_open {
    <Blank icon={icons.lock} title="It's too late to hand in">
      <p>"If your district needs transformers in {year}, ask procurement to reopen the order."</p>
    </Blank>
  } else if sheet.sizes.is_empty() {
    <Blank icon={icons.hourglass} title="There's nothing to ask for yet">
      <p>"The form will be here once procurement has listed the transformer sizes."</p>
    </Blank>
  } else {
    if sheet.request?.history.first() is some(returned) {
      <div class="alert warning">
        <div>
          <strong>"{returned.by.name} returned this request"</strong>
          <p class="note">{returned.reason}</p>
        </div>
      </div>
    }
    <WorksheetForm year={year} sheet={sheet} key={sheet.district_id}/>
  }
}
