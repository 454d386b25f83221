// Four districts along a shore, whose storm groups overlap.
import server/scenarios { TestClient }
import ./districts { add_district }
import ./groups { add_group }
import ./order_sheet { Basis, Order }
import ./review { accept_from }
import ./sizes { add_size }
import ./utility { Engineer, engineer }
import ./years { started }
import ./orders

// The groups are by id.
pub data Shore {
  officer: TestClient,
  ash: Engineer,
  bay: Engineer,
  cove: Engineer,
  dune: Engineer,
  west: Text,
  middle: Text,
  east: Text,
}

// The one size costs $2,000, and has 3 in stock. Every request is accepted.
//
//   district  planned  spares  groups
//   Ash       4        10      West
//   Bay       2        6       West, Middle
//   Cove      1        9       Middle, East
//   Dune      3        5       East
pub fn shore() -> Shore {
  officer = started()
  _ = add_size(officer, 25, 2000, stock: 3)
  (ash, bay) = (accepted(officer, "Ash", 4, 10), accepted(officer, "Bay", 2, 6))
  (cove, dune) = (accepted(officer, "Cove", 1, 9), accepted(officer, "Dune", 3, 5))
  west = add_group(officer, "West", [ash.district_id, bay.district_id])
  middle = add_group(officer, "Middle", [bay.district_id, cove.district_id])
  east = add_group(officer, "East", [cove.district_id, dune.district_id])
  Shore { officer, ash, bay, cove, dune, west, middle, east }
}

fn accepted(officer: TestClient, district: Str, planned: Int, spares: Int) -> Engineer {
  author = engineer(district.lower_ascii(), add_district(officer, district))
  author.hand_in([(planned, spares)])
  accept_from(officer, author)
  author
}

pub fn Shore.regroup(self, district: Engineer, from: Text? = none, to: Text? = none) {
  @officer.send(Server.groups.regroup(2028, district.district_id, from, to))
}

pub fn Shore.order(self, basis: Basis = :accepted) -> Order {
  @officer.send(Server.orders.show(2028, basis))?.order else panic("an officer sees the order")
}

// The first size's bars.
pub fn Shore.bars(self, basis: Basis = :accepted) -> List<Text> {
  @order(basis).lines[0].zones.map(zone => Text("{zone.name} {zone.spares}"))
}
