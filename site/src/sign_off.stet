// An officer's buttons for making an order final, and for reopening it.
import calls
import icons { Icon }
import widgets/dialog
import widgets/toasts
import ../../src/orders { ShownOrder }
import ./figures { dollars }

pub view MakeFinalButton(year: Int, shown: ShownOrder) {
  live decision = calls.deciding_on(shown.terms)

  fn confirm() -> Bool {
    if shown.order.left_out.first_where(it => it.status is some(:handed_in)) is some(waiting) {
      toasts.show(
        "{waiting.district}'s request is waiting for review. Accept or return it first.",
        kind: :warning,
      )
      return false
    }

    var detail = "It's for {shown.order.units.with_noun("transformer", "transformers")}, at {dollars(shown.order.cost, shown.order)}."
    if not shown.terms.left_out.is_empty() {
      detail += " It has nothing for {shown.terms.left_out.join(", ")}."
    }

    detail += " Requests, groups and stock will be locked."
    await dialog.confirm(
      "Make the order for {year} final?",
      detail: detail,
      accept: "Make it final",
    )
  }

  <button
    class="primary"
    on.click={if await confirm() { await Server.orders.make_final(year, @decision.seen) }}
  >
    <Icon name={icons.stamp}/>
    "Make final"
  </button>
}

pub view ReopenButton(year: Int, signed_at: Moment) {
  live decision = calls.deciding_on(signed_at)

  <button
    on.click={
      detail = "It may then change, and no longer match what has been sent to suppliers."
      if await dialog.confirm("Reopen the order for {year}?", detail: detail, accept: "Reopen it") {
        await Server.orders.reopen(year, @decision.seen)
      }
    }
  >
    <Icon name={icons.lock_open}/>
    "Reopen"
  </button>
}
