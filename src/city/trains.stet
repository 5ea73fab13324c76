// Ordering trains, which lines are open, and who pays for them.
part of city

// How many lines a borough may have orders on.
const max_lines = 8

pub fn Borough.trains_on(self, line: Line) -> Int {
  @orders.filter(order => order.line == line).sum(order => order.trains)
}

// An order of 0 trains withdraws the borough's order.
pub fn City.set_order(edit self, borough: BoroughId, line: Line, trains: Trains) {
  claim if fails { identical(self, old self) }
  claim if succeeds { @boroughs[borough].trains_on(line) == trains }
  claim if succeeds {
    every order in @boroughs[borough].orders {
      if order.line == line {
        order.trains == trains
      } else {
        (old @boroughs)[borough].orders.has(order)
      }
    }
  }

  if not line.touches(borough) { fail Refusal.not_your_land }
  if line.high >= @town.zones.size { fail Refusal.no_neighbor }
  var orders = @boroughs[borough].orders.filter(order => order.line != line)
  if trains > 0 {
    if orders.size >= max_lines { fail Refusal.too_many_lines }
    orders.push(Order { line, trains })
  }

  @boroughs[borough].orders = orders
}

// Whether each end is a station, in a borough that has ordered trains on the line.
pub spec fn City.is_line_open(self, line: Line) -> Bool {
  line.high < @town.zones.size and every end in [line.low, line.high] {
    @town.zones[end] == :station and @boroughs[grid.borough_of(end)].trains_on(line) > 0
  }
}

pub type LineStatus = needs_consent | needs_stations | open

pub fn City.line_status(self, line: Line) -> LineStatus {
  claim (result == :open) == @is_line_open(line)

  ends = [line.low, line.high]
  if not ends.all(lot => @boroughs[grid.borough_of(lot)].trains_on(line) > 0) {
    return :needs_consent
  }

  if ends.all(lot => @town.zones[lot] == :station) { :open } else { :needs_stations }
}

// Returns each line on which some borough has an order, in the order of their ends.
pub fn City.ordered_lines(self) -> List<Line> {
  claim result.all_distinct(line => line)
  claim every borough in @boroughs {
    every order in borough.orders { result.has(order.line) }
  }

  lines = Set.of(@boroughs.flat_map(borough => borough.orders.map(order => order.line))).keys()
  lines.sorted_by(line => (line.low, line.high))
}

pub fn City.open_lines(self) -> List<Line> {
  claim result.all_distinct(line => line)
  claim every line: Line { result.has(line) == @is_line_open(line) }

  @ordered_lines().filter(line => @line_status(line) == :open)
}

// What it would cost to run all of a borough's trains on open lines.
fn City.cost_of_trains(self, borough: Borough) -> Int {
  claim result == @owed_by(borough) and result >= 0

  orders = borough.orders.filter(order => @line_status(order.line) == :open)
  metro.train_price * orders.sum(order => order.trains)
}

// A borough runs all of those trains or none.
fn City.runs_trains(self, borough: Borough) -> Bool { @cost_of_trains(borough) <= borough.treasury }

fn City.train_bill(self, borough: Borough) -> Int {
  if @runs_trains(borough) { @cost_of_trains(borough) } else { 0 }
}

fn City.seats_on(self, line: Line) -> Size {
  claim result == @seats_paid_for(line)

  running = @boroughs.filter(borough => @runs_trains(borough))
  metro.seats_per_train * running.sum(borough => borough.trains_on(line))
}

// Returns each open line with tonight's seats.
fn City.services(self) -> List<Service> {
  claim every service in result {
    @is_line_open(service.line) and service.seats == @seats_paid_for(service.line)
  }

  claim every line: Line {
    if @is_line_open(line) {
      any service in result { service.line == line }
    }
  }

  // A line that came twice would have its seats twice.
  claim result.all_distinct(service => service.line)

  @open_lines().map(line => Service(line, @seats_on(line)))
}

// These two have their own numbers, so that changing a train's price or seats breaks the claims.
pub spec fn City.owed_by(self, borough: Borough) -> Int {
  100 * borough.orders.filter(order => @is_line_open(order.line)).sum(order => order.trains)
}

pub spec fn City.seats_paid_for(self, line: Line) -> Int {
  10 * @boroughs.filter(it => @owed_by(it) <= it.treasury).sum(it => it.trains_on(line))
}
