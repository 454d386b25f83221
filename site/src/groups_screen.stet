// Where officers say which districts one storm could hit together.
import icons
import ../../src/groups
import ../../src/orders
import ../../src/years
import ./group_board { GroupBoard }
import ./layout { Blank }
import ./name_forms { NewNameForm }
import ./order_summary { OrderSummary }
import ./shell { YearShell }

view GroupsScreen(year: Int) at "/years/{year}/groups" in YearShell {
  live saved = await Server.groups.board(year)
  live preview = await Server.orders.show(year, :preview)
  live is_open = await Server.years.is_open(year)

  <title>"Storm groups"</title>
  <header>
    <hgroup>
      <h1>"Storm groups"</h1>
      <p>
        if @is_open {
          "Make a group for each storm track. Drag a card to move its district, or use its menu to put it in several. "
        }
        "The reserve covers a whole group at once."
      </p>
    </hgroup>
    if @is_open {
      <NewNameForm
        label="New group"
        button="Add group"
        on.add={_ = await Server.groups.add(year, value)}
      />
    }
  </header>
  if @saved.districts.is_empty() {
    <Blank icon={icons.cloud_lightning} title="There are no districts to group">
      <a href="/years/{year}/districts">"Add the districts first"</a>
    </Blank>
  } else if @preview is some(shown) {
    order = shown.order
    if not @saved.groups.is_empty() {
      <p class="muted">
        "What a group adds is how far the order's cost would fall if that group alone were removed, over all sizes and after stock. It counts the requests that are waiting for review too. The groups' figures needn't add up, since another group may need nearly as much."
      </p>
    }
    <GroupBoard year={year} saved={@saved} order={order} is_open={@is_open}/>
    if @is_open and order.counted_districts > 0 {
      <section>
        <hgroup>
          <h2>
            if shown.is_preview {
              "Preview of the order with these groups"
            } else {
              "The order with these groups"
            }
          </h2>
          <p>"This counts the requests that are waiting for review too."</p>
        </hgroup>
        <OrderSummary order={order}/>
      </section>
    }
  }
}
