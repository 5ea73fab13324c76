// The land of a city's boroughs.
import server/store
import ./grid { Lot, lots_per_borough, max_boroughs }
import ./zones { Zone }

pub type Town {
  pub readonly borough_count: Int = 0,
  pub readonly zones: List<Zone> = [],  // by lot
}
  claim 0 <= @borough_count <= max_boroughs and @zones.size == @borough_count * lots_per_borough

pub Town is store.Row, Equal

pub fn Town.new() -> Town { Town {} }

pub fn Town.add_borough(edit self) {
  require @borough_count < max_boroughs

  @borough_count += 1
  @zones.grow_by(lots_per_borough, :empty)
}

pub fn Town.rezone(edit self, lot: Lot, zone: Zone) { @zones[lot] = zone }
