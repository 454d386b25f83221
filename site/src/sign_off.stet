// An officer's buttons for making an order final, and then for reopening it or moving on.
import calls
import icons { Icon }
import router
import widgets/dialog
import widgets/toasts
import ../../share/waiting { waiting_refusal }
import ../../src/orders { ShownOrder }
import ../../src/terms { Terms }
import ../../src/years
import ./figures { dollars }
import ./layout { Field, FormButtons, FormDialog }

// One view has both decisions, so neither forgets what the officer had read while its button is
// gone. For the same reason, it's hidden with `is_hidden`, and not by leaving it out.
pub view SignOffButtons(year: Int, shown: ShownOrder, terms: Terms, is_hidden: Bool) {
  live finishing = calls.deciding_on(terms)
  live reopening = calls.deciding_on(shown.sign_off?.at)

  fn confirm_final() -> Bool {
    if shown.waiting is some(district) {
      toasts.show(waiting_refusal(district), kind: :warning)
      return false
    }

    order = shown.order
    var detail = "It's for {order.units.with_noun("transformer", "transformers")}, at {dollars(order.cost, order)}."
    if not order.left_out.is_empty() {
      detail += " It has nothing for {order.left_out.map(it => it.district).join(", ")}."
    }

    detail += " Requests, groups and stock will be locked."
    await dialog.confirm(
      "Make the order for {year} final?",
      detail: detail,
      accept: "Make it final",
    )
  }

  fn confirm_reopen() -> Bool {
    await dialog.confirm(
      "Reopen the order for {year}?",
      detail: "It may then change, and no longer match what has been sent to suppliers.",
      accept: "Reopen it",
    )
  }

  if is_hidden { return }
  if shown.sign_off is none {
    <button
      class="primary"
      on.click={if await confirm_final() { await Server.orders.make_final(year, @finishing.seen) }}
    >
      <Icon name={icons.stamp}/>
      "Make final"
    </button>
  } else {
    <button
      on.click={if await confirm_reopen() { await Server.orders.reopen(year, @reopening.seen) }}
    >
      <Icon name={icons.lock_open}/>
      "Reopen"
    </button>
    <NextYearButton finished={year}/>
  }
}

view NextYearButton(finished: Int) {
  live next = finished + 1
  var is_asking = false

  <button class="primary" on.click={@is_asking = true}>"Plan {@next}"</button>
  if @is_asking {
    <FormDialog title="Start planning {@next}" on.close={@is_asking = false}>
      <form
        on.submit={
          await Server.years.start_next(finished, form)
          router.push("/years/{finished + 1}/sizes")
        }
      >
        <p>
          "Sizes, prices, districts and groups carry over. Stock starts at zero, for you to count again. The order for {finished} can't be reopened after this."
        </p>
        <Field label="Requests are due" name="due" type="date" required/>
        <FormButtons label="Start planning" on.cancel={@is_asking = false}/>
      </form>
    </FormDialog>
  }
}
