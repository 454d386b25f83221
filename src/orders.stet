// A year's order.
import server/backend { User }
import ./access
import ./order_sheet { Basis, Order }
import ./state { State }

// Gives none until the user may see other districts' requests, since the order is made from those.
export query show(user: User, db: State, year: Int, basis: Basis) -> Order? {
  overview = try access.overview(db, user, year)
  order_sheet.work_out(overview.plan, overview.requests, basis)
}
