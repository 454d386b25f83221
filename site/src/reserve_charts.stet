// A chart for each size, which shows whose spares set its reserve.
import icons { Icon }
import ../../src/order_sheet { Bar, OrderLine }
import ./figures { percent }

const max_bars = 6

pub view ReserveCharts(lines: List<OrderLine>) {
  live with_spares = lines.filter(line => line.units.spares > 0)

  if not @with_spares.is_empty() {
    <section>
      <hgroup>
        <h2>"Who sets each reserve"</h2>
        <p>
          "A storm hits one group at a time, so a reserve that covers the longest bar covers them all."
        </p>
      </hgroup>
      <div class="charts">
        for line in @with_spares key line.size_id { <ReserveChart line={line}/> }
      </div>
    </section>
  }
}

view ReserveChart(line: OrderLine) {
  <figure class="card chart">
    <figcaption>
      <strong>{line.name}</strong>
      <small class="muted">
        "A reserve of {line.units.reserve.with_commas()}, for {line.units.spares.with_commas()} asked for"
      </small>
    </figcaption>
    for i, bar in line.bars[..min(max_bars, line.bars.size)] key i {
      <ChartBar bar={bar} reserve={line.units.reserve}/>
    }
    if line.bars.size > max_bars {
      <small class="muted">"and {line.bars.size - max_bars} more"</small>
    }
  </figure>
}

view ChartBar(bar: Bar, reserve: Int) {
  <div class="bar" class.neediest={bar.spares == reserve}>
    <span class="bar-name" title={bar.name}>
      <Icon name={if bar.is_group { icons.cloud_lightning } else { icons.map_pin }}/>
      {bar.name}
    </span>
    <span class="bar-track">
      <span style.width="{percent(bar.spares, reserve).round_to(1)}%"></span>
    </span>
    <span class="bar-count">{bar.spares.with_commas()}</span>
  </div>
}
