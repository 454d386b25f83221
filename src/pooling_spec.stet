// What pooling's tracks, needs and reserves have to be, for the claims in pooling.stet and
// order_sheet.stet. Like brief.stet, this calls none of the code that works those out.
import ./order_sheet { Share }
import ./plan { Plan }
import ./pooling { Ask, Demand, Track }
import ./removal { largest }

pub spec fn are_tracks_of(tracks: [Track], plan: Plan, shares: [Share]) -> Bool {
  tracks.size == plan.groups.size and every i, group in plan.groups {
    tracks[i].group_id == group.id
      and tracks[i].hits == shares.map(share => share.district.group_ids.has(group.id))
  }
}

// The spares that are needed when a storm hits a group.
pub spec fn storm_needs(track: Track, asks: [Ask]) -> Int {
  range_list(0, asks.size)
    .sum(at => if track.hits.get(at) == true { Int(asks[at].spares) } else { 0 })
}

// The reserve if a group, or else none, is left out.
pub spec fn reserve_needed(removed: Text?, demand: Demand) -> Int {
  storms = demand.groups.map(group => if group.group_id == removed { 0 } else { group.spares })
  alone =
    demand.asks.map(ask => if ask.group_ids.all(id => id == removed) { Int(ask.spares) } else { 0 })
  max(largest(storms), largest(alone))
}
