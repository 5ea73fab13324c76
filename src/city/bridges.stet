// Consenting to bridges, and which of them are open.
part of city

pub fn City.set_consent(edit self, borough: BoroughId, crossing: Crossing, is_given: Bool) {
  if not crossing.touches(borough) { fail Refusal.not_your_land }
  if crossing.high >= @town.zones.size { fail Refusal.no_neighbor }
  edit consents = @boroughs[borough].consents
  if is_given { consents.push_unique(crossing) } else { consents.retain(it => it != crossing) }
}

// Whether each end is a street, in a borough that consents to the bridge.
pub spec fn City.is_bridge_open(self, bridge: Crossing) -> Bool {
  @is_ready_at(bridge.low, bridge) and @is_ready_at(bridge.high, bridge)
}

spec fn City.is_ready_at(self, end: Lot, bridge: Crossing) -> Bool {
  end < @town.zones.size
    and @town.zones[end] == :street
    and @boroughs[grid.borough_of(end)].consents.has(bridge)
}

pub type BridgeStatus = needs_consent | needs_streets | open

pub fn City.bridge_status(self, crossing: Crossing) -> BridgeStatus {
  claim (result == :open) == @is_bridge_open(crossing)

  ends = [crossing.low, crossing.high]
  if not ends.all(lot => @boroughs[grid.borough_of(lot)].consents.has(crossing)) {
    return :needs_consent
  }

  if ends.all(lot => @town.zones[lot] == :street) { :open } else { :needs_streets }
}

// Returns each crossing at which at least one side wants a bridge.
pub fn City.proposed_bridges(self) -> List<Crossing> {
  claim every borough in @boroughs {
    every crossing in borough.consents { result.has(crossing) }
  }

  Set.of(@boroughs.flat_map(borough => borough.consents)).keys()
}

pub fn City.open_bridges(self) -> List<Crossing> {
  claim every crossing: Crossing { result.has(crossing) == @is_bridge_open(crossing) }

  @proposed_bridges().filter(crossing => @bridge_status(crossing) == :open)
}
