// The arithmetic of pooling spares, for one size of transformer.
import ../share/transformers { Stock }
import ./request { Count }

// What one district asks for. `group_id` is none if it's in no storm group.
pub data Ask { district_id: Text, group_id: Text?, planned: Count, spares: Count }

// What one storm can hit: a whole group, or else a district on its own.
pub type Zone = group(Text) | alone(Text)

pub fn Ask.zone(self) -> Zone {
  if @group_id is some(id) { :group(id) } else { :alone(@district_id) }
}

pub fn spares_in(zone: Zone, asks: [Ask]) -> Int {
  asks.sum(ask => if ask.zone() == zone { Int(ask.spares) } else { 0 })
}

pub data Pooled {
  planned: Int,
  spares: Int,   // every district's, added up
  reserve: Int,  // the neediest group's spares
  order: Int,
  separate: Int,  // the order if every district had spares of its own
}

pub fn pool(asks: [Ask], stock: Stock) -> Pooled {
  // The order is all planned installations plus the largest group's spares, less stock, and never
  // below zero.
  claim result.planned == asks.sum(ask => Int(ask.planned))
  claim every ask in asks { storm_needs(ask, asks) <= result.reserve }
  claim if asks.is_empty() {
    result.reserve == 0
  } else {
    any ask in asks { storm_needs(ask, asks) == result.reserve }
  }

  claim result.order == max(0, result.planned + result.reserve - stock)

  // Buying separately takes every district's spares, and uses the same stock.
  claim result.spares == asks.sum(ask => Int(ask.spares))
  claim result.separate == max(0, result.planned + result.spares - stock)

  // Wherever a storm hits, there's enough for it and for all the planned work. And pooling never
  // buys more than going without it would.
  claim every hit in asks {
    stock + result.order >= asks.sum(ask => Int(ask.planned)) + storm_needs(hit, asks)
  }

  claim 0 <= result.order <= result.separate

  planned = asks.sum(ask => Int(ask.planned))
  spares = asks.sum(ask => Int(ask.spares))
  reserve = asks.map(ask => spares_in(ask.zone(), asks)).max() else 0
  Pooled {
    planned,
    spares,
    reserve,
    order: max(0, planned + reserve - stock),
    separate: max(0, planned + spares - stock),
  }
}

// The spares that are needed when a storm hits one district, and with it the rest of its group.
// This is for the claims, so it doesn't use Zone, whose mistakes it would then share.
pub spec fn storm_needs(hit: Ask, asks: [Ask]) -> Int {
  asks.sum(ask => {
    is_hit_too = if hit.group_id is none {
      ask.group_id is none and ask.district_id == hit.district_id
    } else {
      ask.group_id == hit.group_id
    }

    if is_hit_too { Int(ask.spares) } else { 0 }
  })
}
