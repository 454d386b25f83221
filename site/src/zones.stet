// What the Groups board shows: a zone for each storm group, with a card for each of its districts.
import ../../src/groups { BoardDistrict, BoardGroup, ListedGroup }

// A district, in one zone. `other_groups` names the rest of its groups.
pub data Card { district: BoardDistrict, group_id: Text?, other_groups: Text }

pub fn Card.is_same(self, other: Card) -> Bool {
  @district.id == other.district.id and @group_id == other.group_id
}

// One box on the board. "On their own" has no group.
pub data Zone { group: BoardGroup?, cards: List<Card> = [] }

pub fn Zone.group_id(self) -> Text? { @group?.listed.id }

pub fn Zone.name(self) -> Text { @group?.listed.name else "On their own" }

// "On their own" comes first, and then the groups in their order.
pub fn lay_out(groups: [BoardGroup], districts: [BoardDistrict]) -> List<Zone> {
  var by_group = Map<Text?, Zone>()
  by_group[none] = Zone { group: none }
  for group in groups { by_group[group.listed.id] = Zone { group } }
  for district in districts {
    for card in take cards_of(district, groups) {
      edit zone = by_group.get(card.group_id) else panic("a card is only made for a zone")
      zone.cards.push(card)
    }
  }

  by_group.values()
}

fn cards_of(district: BoardDistrict, groups: [BoardGroup]) -> List<Card> {
  own_ids = Set.of(district.group_ids)
  var own = List<read ListedGroup>()
  for group in groups {
    if own_ids.has(group.listed.id) { own.push(group.listed) }
  }

  if own.is_empty() { return [Card { district, group_id: none, other_groups: "" }] }
  own.map(group => Card {
    district,
    group_id: group.id,
    other_groups: own.filter(other => other.id != group.id).map(other => other.name).join(", "),
  })
}

pub fn has_card(zones: [Zone], district_id: Str, group_id: Text?) -> Bool {
  zones.any(zone => {
    zone.group_id() == group_id and zone.cards.any(card => card.district.id == district_id)
  })
}
