// The order, and what pooling the spares saves.
import icons
import ../../src/order_sheet { Basis, LeftOut, Order }
import ../../src/orders { ShownOrder }
import ../../src/request { Status }
import ../../src/years
import ./figures { day_of }
import ./layout { Blank }
import ./order_export { ExportMenu }
import ./order_summary { OrderSummary }
import ./order_table { OrderTable }
import ./reserve_charts { ReserveCharts }
import ./sealed { Sealed }
import ./shell { YearShell }
import ./sign_off { SignOffButtons }

// `preview` is the switch. While it's off, the screen has the accepted order, with Make final or
// Reopen. While it's on, the screen has the latest answer to it, with neither. That answer is the
// accepted order until the preview has come, so figures are named by their own `is_preview`.
view OrderScreen(year: Int, edit preview: Bool = false) at "/years/{year}/order" in YearShell {
  // These can't be one query. Stet takes whatever is new in the answer to a click for the officer's
  // own change, so a colleague's change that came in the answer to switching off wouldn't stop Make
  // final. With a query that the switch leaves alone, the order is also back at once, even offline.
  live accepted = await Server.orders.show(year, :accepted)
  live answer_to_switch =
    await Server.orders.show(year, if @preview { Basis.preview } else { Basis.accepted })
  live shown = if @preview { @answer_to_switch } else { @accepted }
  live home = await Server.years.home()

  <title>{heading(year, @shown?.is_preview else false)}</title>
  if @shown is some(shown) {
    <OrderHeader year={year} shown={shown}>
      if shown.terms is some(terms) and @home.years.first()?.number == year {
        <SignOffButtons year={year} shown={shown} terms={terms} is_hidden={@preview}/>
      }
    </OrderHeader>
    if @preview or shown.waiting is not none {
      <label class="screen-only">
        <input type="checkbox" role="switch" checked={edit @preview}/>
        "Include those waiting for review"
      </label>
    }
    <OrderSheet order={shown.order}/>
  } else {
    <h1>"Order for {year}"</h1>
    <Sealed year={year}/>
  }
}

fn heading(year: Int, is_preview: Bool) -> Text {
  if is_preview { "Preview of the order for {year}" } else { "Order for {year}" }
}

// `children` are the buttons that follow Export.
view OrderHeader(year: Int, shown: ShownOrder, children: view()) {
  live counted = shown.order.counted_districts
  live districts = @counted + shown.order.left_out.size
  live stage = if shown.sign_off is not none {
    "final"
  } else if shown.is_preview {
    "preview"
  } else {
    "draft"
  }

  <header>
    <hgroup>
      <h1>{heading(year, shown.is_preview)}</h1>
      <p class="row">
        if shown.sign_off is some(sign_off) {
          <span class="badge success">
            "Made final by {sign_off.name} on {day_of(sign_off.at)}"
          </span>
        } else {
          <span class="badge">"Not final"</span>
        }
        <span>"Counts {@counted} of {@districts.with_noun("district", "districts")}"</span>
      </p>
    </hgroup>
    <div class="row screen-only">
      if @counted > 0 {
        <ExportMenu order={shown.order} file_name="transformers-{year}-{@stage}.csv"/>
      }
      children()
    </div>
  </header>
}

view OrderSheet(order: Order) {
  if order.counted_districts == 0 {
    <Blank icon={icons.receipt_text} title="No request has been accepted yet">
      <p>"The order takes shape here as procurement accepts them."</p>
    </Blank>
  } else {
    if not order.left_out.is_empty() { <LeftOutNotice left_out={order.left_out}/> }
    <OrderSummary order={order}/>
    <OrderTable order={order}/>
    <ReserveCharts lines={order.lines}/>
  }
}

table why_left_out(status: Status?) -> Str {
  none            => "not handed in"
  some(:returned) => "returned"
  else            => "waiting for review"
}

view LeftOutNotice(left_out: List<LeftOut>) {
  <div class="alert warning">
    "Not counted: {left_out.map(it => "{it.district} ({why_left_out(it.status)})").join(", ")}."
  </div>
}
