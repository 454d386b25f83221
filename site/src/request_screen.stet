// One district's request.
import icons { Icon }
import ../../src/requests
import ../../src/years
import ./layout { Blank }
import ./request_details { RequestDetails }
import ./request_labels { StatusBadge }
import ./review_buttons { ReviewButtons }
import ./sealed { LastYearSealed, Sealed }
import ./shell { YearShell }

view RequestScreen(
  year: Int,
  district_id: Text,
) at "/years/{year}/requests/{district_id}" in YearShell {
  live found = await Server.requests.one(year, district_id)
  live home = await Server.years.home()
  live is_open = await Server.years.is_open(year)
  live is_last_year_sealed = await Server.requests.is_last_year_sealed(year)

  if @found is some(shown) {
    <title>"{shown.district}'s request"</title>
    <header>
      <hgroup>
        <a class="back" href="/years/{year}"><Icon name={icons.arrow_left}/>"Back to the list"</a>
        <h1>"{shown.district}'s request for {year}"</h1>
        <p><StatusBadge status={shown.request?.status}/></p>
      </hgroup>
      if @home.is_officer and shown.request is some(request) {
        <ReviewButtons year={year} district_id={district_id} request={request} is_open={@is_open}/>
      }
    </header>
    if shown.request is some(request) {
      if @is_last_year_sealed { <LastYearSealed year={year}/> }
      <RequestDetails request={request}/>
    } else {
      <Blank icon={icons.hourglass} title="Nothing has been handed in">
        <p>"Until then, only {shown.district}'s own engineers can see its draft."</p>
      </Blank>
    }
  } else {
    <Sealed year={year}/>
  }
}
