// When a year's requests are due.
import editing { Draft }
import locale
import tab
import time
import ../../src/years
import ./layout { Field, FormButtons, FormDialog }

// The date where the reader is.
pub fn today() -> time.Date { locale.local_date(Clock.now()) else time.date(Clock.now()) }

pub view DueDate(due: time.Date) {
  var current_day = today()
  live days_left = time.days_between(@current_day, due)

  // One long sleep until midnight would run late on a device that sleeps, or changes its zone.
  task follow_calendar {
    run while tab.visible

    loop {
      @current_day = today()
      await sleep(30s)
    }
  }

  <span class="due" class.danger={@days_left < 0}>
    match @days_left {
      0 => "Due {locale.date(due)}, today"
      1 => "Due {locale.date(due)}, tomorrow"
      days if days > 1 => "Due {locale.date(due)}, in {days} days"
      else => "Was due {locale.date(due)}"
    }
  </span>
}

pub view DueDateDialog(year: Int, due: time.Date, on.close) {
  var draft = Draft.of(due)

  <FormDialog title="Change the due date" on.close={on.close()}>
    <form
      edits={edit @draft}
      key={year}
      on.submit={
        await Server.years.set_due(year, form)
        on.close()
      }
    >
      <Field label="Requests are due" type="date" value={edit @draft} required/>
      <p class="muted">"Late requests are still taken, until the order is final."</p>
      <FormButtons label="Save" on.cancel={on.close()}/>
    </form>
  </FormDialog>
}
