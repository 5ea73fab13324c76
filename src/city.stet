// One game: a city, its boroughs and their mayors.
import sha256
import server/store
import ./refusals { Refusal }
import ./grid { BoroughId, Crossing, Lot }
import ./metro { Line, Order, Service, Trains }
import ./night { Policies }
import ./outlook { Outlook }
import ./reports { Report }
import ./residents
import ./roads { Network, Traffic }
import ./town { Town }
import ./zones { Zone }

const starting_treasury = 10_000

// How many lines a borough may have orders on.
const max_lines = 8

pub type Name = Text
  where not it.is_blank() and it.char_count() <= 60, "must have 1 to 60 characters",
    not it.chars.any(char => char.is_unsafe_to_print()), "can't have control characters"

pub type TaxPercent = Int where 0 <= it <= 100

// How many households come to look at the city each night.
pub type Newcomers = Int where 0 <= it <= 5000

pub data Mayor { id: Text, name: Text }

// A borough whose mayor has left carries on as it was, until someone else takes it over.
pub data Borough {
  name: Name,
  mayor: Mayor?,
  treasury: Int = starting_treasury,
  tax_percent: TaxPercent = 10,
  consents: List<Crossing> = [],  // where it agrees to a bridge
  orders: List<Order> = [],       // at most one for each line, and none for 0 trains
}

pub fn Borough.trains_on(self, line: Line) -> Int {
  @orders.filter(order => order.line == line).sum(order => order.trains)
}

pub type City {
  pub readonly name: Name,
  pub readonly boroughs: List<Borough>,
  pub readonly town: Town,
  pub readonly newcomers_per_night: Newcomers = 20,
  pub readonly nights: Size = 0,  // how many have passed
  pub readonly next_midnight: Moment,
  pub readonly traffic: Traffic = Map(),        // last night's
  pub readonly crowded_lines: List<Line> = [],  // those that turned anyone away last night
  next_household_id: Int = 0,
  pub readonly host: BoroughId = 0,  // This borough's mayor is the host.
  invitation: [u8; 32]? = none,      // the hash of the code that lets someone join
}
  claim @boroughs.size == @town.borough_count

pub City is store.Row, Equal

pub fn City.new(name: Name, borough_name: Name, founder: Mayor, now: Moment) -> City {
  var town = Town()
  town.add_borough()
  boroughs: List<Borough> = [Borough { name: borough_name, mayor: founder }]
  City { name, boroughs, town, next_midnight: now.round_down(24h) + 24h }
}

// ## Mayors

pub fn City.borough_of_mayor(self, member_id: Str) -> BoroughId? {
  claim if result is some(id) { @boroughs[id].mayor?.id == member_id }
  claim (result is none) == @boroughs.all(borough => borough.mayor?.id != member_id)

  BoroughId(try @boroughs.find_where(borough => borough.mayor?.id == member_id))
}

pub fn City.has_mayors(self) -> Bool { @boroughs.any(borough => borough.mayor is not none) }

// Replaces any earlier code. With none, nobody can join.
pub fn City.set_invitation(edit self, code: Str?) {
  @invitation = code.map(it => sha256.sha256(it))
}

pub fn City.is_inviting(self) -> Bool { @invitation is not none }

pub fn City.has_invitation_of(self, other: City) -> Bool { @invitation == other.invitation }

pub fn City.accepts_code(self, code: Str) -> Bool { @invitation == sha256.sha256(code) }

// Whether the city has all six boroughs, and every vacant one is in debt.
pub spec fn City.has_only_debts_left(self) -> Bool {
  @boroughs.size == 6
    and every borough in @boroughs { borough.mayor is not none or borough.treasury < 0 }
}

// Returns the vacant borough that a new mayor is given. With none, they found the next one.
fn City.borough_to_take_over(self, accepts_debt: Bool) -> Size? {
  if not accepts_debt {
    out_of_debt = @boroughs.find_where(borough => borough.mayor is none and borough.treasury >= 0)
    if out_of_debt is not none or @boroughs.size < grid.max_boroughs { return out_of_debt }
  }

  @boroughs.find_where(borough => borough.mayor is none)
}

pub fn City.add_mayor(
  edit self,
  mayor: Mayor,
  borough_name: Name,
  accepts_debt: Bool = false,
) -> BoroughId {
  // Nobody is handed a debt while there's anywhere else for them, unless they accept it.
  claim every borough in @boroughs {
    if succeeds and borough.mayor?.id == mayor.id and borough.treasury < 0 {
      accepts_debt or (old self).has_only_debts_left()
    }
  }

  // No debt is forgiven, and a borough that's passed over is left as it was.
  claim @boroughs.size >= (old @boroughs).size and every id, was in old @boroughs {
    @boroughs[id]
      == if succeeds and id == result { Borough { ..was, name: borough_name, mayor } } else { was }
  }

  // Nobody is turned away while there's a borough for them, even one in debt.
  claim fails
    == ((old @boroughs).any(it => it.mayor?.id == mayor.id)
      or (old @boroughs).count(it => it.mayor is not none) == 6)

  if @borough_of_mayor(mayor.id) is not none { fail Refusal.already_a_mayor }
  if @borough_to_take_over(accepts_debt) is some(vacant) {
    @boroughs[vacant].name = borough_name
    @boroughs[vacant].mayor = mayor
    return BoroughId(vacant)
  }

  id = BoroughId.of(@boroughs.size) else fail Refusal.city_full
  @boroughs.push(Borough { name: borough_name, mayor })
  @town.add_borough()
  id
}

// A host who resigns is followed by the mayor of the first borough that has one. Any resignation
// ends the invitation, since whoever leaves may know its code.
pub fn City.resign(edit self, id: BoroughId) {
  @boroughs[id].mayor = none
  @invitation = none
  if id == @host and @boroughs.find_where(borough => borough.mayor is not none) is some(next) {
    @host = BoroughId(next)
  }
}

// ## Governing

pub fn City.set_tax(edit self, borough: BoroughId, percent: TaxPercent) {
  @boroughs[borough].tax_percent = percent
}

pub fn City.set_newcomers(edit self, per_night: Newcomers) { @newcomers_per_night = per_night }

// Zones all of the lots or none, and returns what that cost. Clearing land is free, even for a
// borough in debt.
pub fn City.rezone(edit self, borough: BoroughId, lots: [Lot], zone: Zone) -> Int {
  claim if fails { identical(self, old self) }

  // A closed lot is reopened just if it's given another zone.
  claim every lot: Lot {
    @town.closed.has(lot) == ((old @town).closed.has(lot) and @town.zones[lot] == :homes)
  }

  if lots.any(lot => grid.borough_of(lot) != borough) { fail Refusal.not_your_land }
  changed = lots.filter(lot => @town.zones[lot] != zone)
  if changed.any(lot => @town.tenants[lot] > 0) { fail Refusal.people_live_there }
  cost = changed.size * zone.price
  if cost > 0 and cost > @boroughs[borough].treasury { fail Refusal.cannot_afford }

  @boroughs[borough].treasury -= cost
  for lot in changed { @town.rezone(lot, zone) }
  cost
}

pub fn City.set_closed(edit self, borough: BoroughId, lot: Lot, is_closed: Bool) {
  claim if fails { identical(self, old self) }
  claim if succeeds {
    grid.borough_of(lot) == borough and @town.closed.has(lot) == is_closed
  }

  claim every other: Lot {
    other == lot or @town.closed.has(other) == (old @town).closed.has(other)
  }

  if grid.borough_of(lot) != borough { fail Refusal.not_your_land }
  if @town.zones[lot] != :homes { fail Refusal.not_homes }
  @town.set_closed(lot, is_closed)
}

// ## Bridges

pub fn City.set_consent(edit self, borough: BoroughId, crossing: Crossing, is_given: Bool) {
  if not crossing.touches(borough) { fail Refusal.not_your_land }
  if crossing.high >= @town.zones.size { fail Refusal.no_neighbor }
  edit consents = @boroughs[borough].consents
  if is_given { consents.push_unique(crossing) } else { consents.retain(it => it != crossing) }
}

pub type BridgeStatus = needs_consent | needs_streets | open

pub fn City.bridge_status(self, crossing: Crossing) -> BridgeStatus {
  claim (result == :open)
    == (@is_ready_at(crossing.low, crossing) and @is_ready_at(crossing.high, crossing))

  ends = [crossing.low, crossing.high]
  if not ends.all(lot => @boroughs[grid.borough_of(lot)].consents.has(crossing)) {
    return :needs_consent
  }

  if ends.all(lot => @town.zones[lot] == :street) { :open } else { :needs_streets }
}

// Returns each crossing at which at least one side wants a bridge.
pub fn City.proposed_bridges(self) -> List<Crossing> {
  claim every borough in @boroughs {
    every crossing in borough.consents { result.has(crossing) }
  }

  Set.of(@boroughs.flat_map(borough => borough.consents)).keys()
}

// Whether this end of a bridge is a street, in a borough that consents to the bridge.
pub spec fn City.is_ready_at(self, end: Lot, bridge: Crossing) -> Bool {
  end < @town.zones.size
    and @town.zones[end] == :street
    and @boroughs[grid.borough_of(end)].consents.has(bridge)
}

pub fn City.open_bridges(self) -> List<Crossing> {
  claim every crossing: Crossing {
    result.has(crossing)
      == (@is_ready_at(crossing.low, crossing) and @is_ready_at(crossing.high, crossing))
  }

  @proposed_bridges().filter(crossing => @bridge_status(crossing) == :open)
}

// ## The metro

// An order of 0 trains withdraws the borough's order.
pub fn City.set_order(edit self, borough: BoroughId, line: Line, trains: Trains) {
  claim if fails { identical(self, old self) }
  claim if succeeds { @boroughs[borough].trains_on(line) == trains }
  claim if succeeds {
    every order in @boroughs[borough].orders {
      if order.line == line {
        order.trains == trains
      } else {
        (old @boroughs)[borough].orders.has(order)
      }
    }
  }

  if not line.touches(borough) { fail Refusal.not_your_land }
  if line.high >= @town.zones.size { fail Refusal.no_neighbor }
  var orders = @boroughs[borough].orders.filter(order => order.line != line)
  if trains > 0 {
    if orders.size >= max_lines { fail Refusal.too_many_lines }
    orders.push(Order { line, trains })
  }

  @boroughs[borough].orders = orders
}

// Whether each end is a station, in a borough that has ordered trains on the line.
pub spec fn City.is_open(self, line: Line) -> Bool {
  line.high < @town.zones.size and every end in [line.low, line.high] {
    @town.zones[end] == :station and @boroughs[grid.borough_of(end)].trains_on(line) > 0
  }
}

pub type LineStatus = needs_consent | needs_stations | open

pub fn City.line_status(self, line: Line) -> LineStatus {
  claim (result == :open) == @is_open(line)

  ends = [line.low, line.high]
  if not ends.all(lot => @boroughs[grid.borough_of(lot)].trains_on(line) > 0) {
    return :needs_consent
  }

  if ends.all(lot => @town.zones[lot] == :station) { :open } else { :needs_stations }
}

// Returns each line on which some borough has an order, in the order of their ends.
pub fn City.ordered_lines(self) -> List<Line> {
  claim result.all_distinct(line => line)
  claim every borough in @boroughs {
    every order in borough.orders { result.has(order.line) }
  }

  lines = Set.of(@boroughs.flat_map(borough => borough.orders.map(order => order.line))).keys()
  lines.sorted_by(line => (line.low, line.high))
}

pub fn City.open_lines(self) -> List<Line> {
  claim result.all_distinct(line => line)
  claim every line: Line { result.has(line) == @is_open(line) }

  @ordered_lines().filter(line => @line_status(line) == :open)
}

// What it would cost to run all of a borough's trains on open lines.
fn City.cost_of_trains(self, borough: Borough) -> Int {
  claim result == @owed_by(borough) and result >= 0

  orders = borough.orders.filter(order => @line_status(order.line) == :open)
  metro.train_price * orders.sum(order => order.trains)
}

// A borough runs all of those trains or none.
fn City.runs_trains(self, borough: Borough) -> Bool { @cost_of_trains(borough) <= borough.treasury }

fn City.train_bill(self, borough: Borough) -> Int {
  if @runs_trains(borough) { @cost_of_trains(borough) } else { 0 }
}

fn City.seats_on(self, line: Line) -> Size {
  claim result == @seats_paid_for(line)

  running = @boroughs.filter(borough => @runs_trains(borough))
  metro.seats_per_train * running.sum(borough => borough.trains_on(line))
}

// Returns each open line with tonight's seats.
fn City.services(self) -> List<Service> {
  claim every service in result {
    @is_open(service.line) and service.seats == @seats_paid_for(service.line)
  }

  claim every line: Line {
    if @is_open(line) {
      any service in result { service.line == line }
    }
  }

  // A line that came twice would have its seats twice.
  claim result.all_distinct(service => service.line)

  @open_lines().map(line => Service(line, @seats_on(line)))
}

// These two have their own numbers, so that changing a train's price or seats breaks the claims.
pub spec fn City.owed_by(self, borough: Borough) -> Int {
  100 * borough.orders.filter(order => @is_open(order.line)).sum(order => order.trains)
}

pub spec fn City.seats_paid_for(self, line: Line) -> Int {
  10 * @boroughs.filter(it => @owed_by(it) <= it.treasury).sum(it => it.trains_on(line))
}

// ## Nights

fn City.policies(self) -> Policies {
  Policies {
    tax_percents: @boroughs.map(borough => Int(borough.tax_percent)),
    open_bridges: @open_bridges(),
    services: @services(),
    train_bills: @boroughs.map(borough => @train_bill(borough)),
    newcomers: @newcomers_per_night,
  }
}

// Only `outlook_in` uses this. Its claim checks the two functions that it shares with a night.
fn City.dependable_lines(self, crowded: [Line]) -> List<Line> {
  claim every line: Line {
    result.has(line) == (@is_open(line) and @seats_paid_for(line) > 0 and not crowded.has(line))
  }

  metro.dependable_lines(@services(), crowded)
}

// What the city's places are like in this traffic, if these lines are crowded. Only claims use it,
// so keep it apart from `policies`, which it checks.
pub fn City.outlook_in(self, traffic: Traffic, crowded: [Line]) -> Outlook {
  tax_percents = @boroughs.map(borough => Int(borough.tax_percent))
  lines = @dependable_lines(crowded)
  Outlook(@town.zones, tax_percents, Network(@town.zones, @open_bridges()), traffic, lines)
}

// Returns a report for each borough.
pub fn City.pass_night(edit self) -> List<Report> {
  claim result.size == @boroughs.size and result.sum(it => it.population) == @town.households.size
  claim @nights == old @nights + 1

  // The city grows no faster than its host allows.
  claim @town.households.size <= (old @town).households.size + @newcomers_per_night

  // Once jobs are matched, a household only moves to a place that it scores higher, going by this
  // city's own land, taxes, bridges and lines, and by tonight's traffic and crowds.
  claim residents.all_chose_freely(
    residents.with_jobs_matched(
      old @town,
      (old self).outlook_in(old @traffic, old @crowded_lines),
      @nights,
    ).households,
    @town.households,
    (old self).outlook_in(@traffic, @crowded_lines),
    old @next_household_id,
  )

  // Nobody leaves the city, or moves house in a last look, if a job that was free would have done.
  claim {
    matched = residents.with_jobs_matched(
      old @town,
      (old self).outlook_in(old @traffic, old @crowded_lines),
      @nights,
    )
    seen = (old self).outlook_in(@traffic, @crowded_lines)
    turned = residents.with_turns_taken(matched, seen, @nights)
    residents.missed_no_job(matched, turned.households, @town.households, seen)
  }

  // Whoever ends the night on a closed lot began it there, and no lot is closed or reopened.
  claim @town.closed == (old @town).closed
  claim every now in @town.households {
    if (old @town).closed.has(now.place.home) {
      any was in (old @town).households { was.id == now.id and was.place.home == now.place.home }
    }
  }

  // No car is on a bridge unless both of its boroughs had agreed to it.
  claim every road, _ in @traffic {
    if road is :bridge(bridge) {
      (old self).is_ready_at(bridge.low, bridge) and (old self).is_ready_at(bridge.high, bridge)
    }
  }

  // Only open lines carry anyone, and no more than their paid trains have seats.
  claim every report in result {
    every count in report.lines {
      any line in (old self).open_lines() {
        (count.from, count.to) == (grid.point_of(line.low), grid.point_of(line.high))
          and count.seats == (old self).seats_paid_for(line)
          and count.riders <= count.seats
      }
    }
  }

  // A borough pays for all of its own trains on open lines or for none, and never with money that
  // it doesn't have.
  claim every id, was in old @boroughs {
    owed = (old self).owed_by(was)
    result[id].revenue.trains == if owed <= was.treasury { owed } else { 0 }
  }

  claim every id, was in old @boroughs { 0 <= result[id].revenue.trains <= max(was.treasury, 0) }
  claim every report in result { report.revenue.adds_up() }

  // Each borough is paid what its own report says, and is otherwise left as it was.
  claim @boroughs.size == (old @boroughs).size and @town.zones == (old @town).zones
  claim every id, report in result { report.borough == id and report.night == @nights }
  claim every id, was in old @boroughs {
    @boroughs[id].treasury == was.treasury + result[id].revenue.net
      and @boroughs[id] == Borough { ..was, treasury: @boroughs[id].treasury }
  }

  policies = @policies()
  @nights += 1
  tonight = night.run(edit @town, policies, @traffic, @crowded_lines, @next_household_id, @nights)
  @traffic = tonight.traffic
  @crowded_lines = metro.crowded_lines(tonight.services)
  @next_household_id += @newcomers_per_night

  morning = List.filled_by(@boroughs.size, id => reports.report_on(id, @town, tonight))
  for id, report in morning { @boroughs[id].treasury += report.revenue.net }
  morning
}

// This counts from the last midnight and not from the clock, so nights that were missed catch up.
pub fn City.schedule_next_midnight(edit self) { @next_midnight += 24h }
