// Four districts along a shore, whose storm groups overlap.
import server/scenarios { TestClient }
import ./groups { add_group }
import ./order_sheet { Basis }
import ./review { accept_from }
import ./sizes { add_size }
import ./utility { district_with_request, Engineer }
import ./years { started }
import ./orders { shown_order }

// The groups are by id.
pub data Shore {
  officer: TestClient,
  ash: Engineer,
  bay: Engineer,
  cove: Engineer,
  dune: Engineer,
  west: Text,
  middle: Text,
  east: Text,
}

// The one size costs $2,000, and has 3 in stock. Every request is accepted.
//
//   district  planned  spares  groups
//   Ash       4        10      West
//   Bay       2        6       West, Middle
//   Cove      1        9       Middle, East
//   Dune      3        5       East
pub fn shore() -> Shore {
  officer = started()
  _ = add_size(officer, 25, 2000, stock: 3)
  ash = district_with_request(officer, "Ash", [(4, 10)])
  bay = district_with_request(officer, "Bay", [(2, 6)])
  cove = district_with_request(officer, "Cove", [(1, 9)])
  dune = district_with_request(officer, "Dune", [(3, 5)])
  for author in [copy ash, copy bay, copy cove, copy dune] { accept_from(officer, author) }
  west = add_group(officer, "West", [ash.district_id, bay.district_id])
  middle = add_group(officer, "Middle", [bay.district_id, cove.district_id])
  east = add_group(officer, "East", [cove.district_id, dune.district_id])
  Shore { officer, ash, bay, cove, dune, west, middle, east }
}

pub fn Shore.regroup(self, district: Engineer, from: Text? = none, to: Text? = none) {
  @officer.send(Server.groups.regroup(2028, district.district_id, from, to))
}

// The first size's bars.
pub fn Shore.bars(self, basis: Basis = :accepted) -> List<Text> {
  line = copy shown_order(@officer, basis: basis).order.lines[0]
  line.bars.map(bar => Text("{bar.name} {bar.spares}"))
}
