// What an engineer sees in place of figures that aren't open to them.
import icons { Icon }
import ./layout { Blank }

// Takes the place of anything that's made from other districts' requests.
pub view Sealed(year: Int) {
  <Blank icon={icons.lock} title="Hand in your request first">
    <p>
      "The other districts' requests and the order open once yours is handed in, so that every district says what it really needs."
    </p>
    <a class="button primary" href="/years/{year}/ours">"Go to our request"</a>
  </Blank>
}

pub view LastYearSealed(year: Int) {
  <p class="locked">
    <Icon name={icons.lock}/>
    "Last year's figures are hidden, since your district has no request handed in for {year - 1}."
  </p>
}
