// The order's cost, beside that of buying for every district separately.
import ../../src/order_sheet { Order }
import ./figures { dollars, percent }

pub view OrderSummary(order: Order) {
  live share = percent(order.cost.units, order.separate_cost.units)
  live saved_share = percent(order.savings.units, order.separate_cost.units)

  <div class="summary">
    <dl>
      <div>
        <dt>"To order"</dt>
        <dd class="figure">{dollars(order.cost, order)}</dd>
        <dd>{transformers(order.units)}</dd>
      </div>
      <div>
        <dt>"Buying separately"</dt>
        <dd class="figure">{dollars(order.separate_cost, order)}</dd>
        <dd>{transformers(order.separate_units)}</dd>
      </div>
      <div class="saved">
        <dt>"Saved by sharing spares"</dt>
        <dd class="figure">{dollars(order.savings, order)}</dd>
        <dd>
          "{transformers(order.separate_units - order.units)}, {@saved_share.to_fixed(0)}% of the cost"
        </dd>
      </div>
    </dl>
    <div class="split-bar" aria-hidden="true">
      <div class="bought" style.width="{@share.round_to(1)}%"></div>
      <div class="spared" style.width="{@saved_share.round_to(1)}%"></div>
    </div>
  </div>
}

fn transformers(count: Int) -> Text { count.with_noun("transformer", "transformers") }
