// The order, and what pooling the spares saves.
import icons
import ../../src/order_sheet { Basis, LeftOut, Order }
import ../../src/orders
import ../../src/request { Status }
import ./layout { Blank }
import ./order_summary { OrderSummary }
import ./order_table { OrderTable }
import ./request_details { Sealed }
import ./reserve_charts { ReserveCharts }
import ./shell { YearShell }

view OrderScreen(year: Int, edit preview: Bool = false) at "/years/{year}/order" in YearShell {
  live found = await Server.orders.show(year, if @preview { Basis.preview } else { Basis.accepted })

  <title>"Order for {year}"</title>
  if @found is some(order) {
    <OrderSheet year={year} order={order} is_preview={edit @preview}/>
  } else {
    <h1>"Order for {year}"</h1>
    <Sealed year={year}/>
  }
}

view OrderSheet(year: Int, order: Order, edit is_preview: Bool) {
  districts = order.counted_districts + order.left_out.size

  <header>
    <hgroup>
      <h1>
        if @is_preview { "Preview of the order for {year}" } else { "Order for {year}" }
      </h1>
      <p>"Counts {order.counted_districts} of {districts.with_noun("district", "districts")}"</p>
    </hgroup>
    if @is_preview or order.left_out.any(it => it.status is some(:handed_in)) {
      <label class="screen-only">
        <input type="checkbox" role="switch" checked={edit @is_preview}/>
        "Include those waiting for review"
      </label>
    }
  </header>
  if order.counted_districts == 0 {
    <Blank icon={icons.receipt_text} title="No request has been accepted yet">
      <p>"The order takes shape here as procurement accepts them."</p>
    </Blank>
  } else {
    if not order.left_out.is_empty() { <LeftOutNotice left_out={order.left_out}/> }
    <OrderSummary order={order}/>
    <OrderTable order={order}/>
    <ReserveCharts lines={order.lines}/>
  }
}

table why_left_out(status: Status?) -> Str {
  none            => "not handed in"
  some(:returned) => "returned"
  else            => "waiting for review"
}

view LeftOutNotice(left_out: List<LeftOut>) {
  <div class="alert warning">
    "Not counted: {left_out.map(it => "{it.district} ({why_left_out(it.status)})").join(", ")}."
  </div>
}
