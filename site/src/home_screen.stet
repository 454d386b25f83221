// The first screen. It leads on to the newest year, or has an officer start one.
import icons
import router
import ../../src/years
import ./due { today }
import ./layout { Blank, Field }
import ./shell { first_screen, Shell }

view HomeScreen() at "/" in Shell {
  live home = await Server.years.home()
  live newest = @home.years.first()?.number

  task go_to_newest {
    restart on @newest

    year = @newest else return
    router.replace(first_screen(@home, year))
  }

  if @newest is none {
    if @home.is_officer {
      <FirstYearForm/>
    } else {
      <Blank icon={icons.hourglass} title="Planning hasn't started">
        <p>"This page will open once a procurement officer starts next year's plan."</p>
      </Blank>
    }
  }
}

view FirstYearForm() {
  var next_year = today().year + 1

  <hgroup>
    <h1>"Plan your first order"</h1>
    <p>
      "Choose the year, then list your transformer sizes and districts, and invite their engineers."
    </p>
  </hgroup>

  // allow(unchecked-edit): the year is only a suggestion, and the form replaces nothing.
  <form class="card form-card" on.submit={await Server.years.start_first(form)}>
    <Field label="Year to plan for" name="year" inputmode="numeric" value="{@next_year}" required/>
    <Field label="Requests are due" name="due" type="date" required/>
    <footer><button class="primary">"Start planning"</button></footer>
  </form>
}
