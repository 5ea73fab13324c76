// The routes by which a mayor governs their borough.
import json { Json }
import server/http { Request, Response, SignedIn }
import server/verbs { Verbs }
import ../city { TaxPercent }
import ../grid { Point }
import ../metro { Trains }
import ../refusals { Refusal }
import ../views
import ../state { database }
import ../zones { Zone }

pub fn add_routes(edit router: http.Router<Text>) {
  router.write("POST /cities/:city_id/zoning", zone)
  router.write("PUT /cities/:city_id/closures", set_closed)
  router.write("PUT /cities/:city_id/bridges", set_consent)
  router.write("PUT /cities/:city_id/lines", set_order)
  router.write("PUT /cities/:city_id/tax", set_tax)
}

// `from` and `to` are opposite corners of a rectangle. Without `to`, it's one lot.
data Zoning is Json { zone: Zone, from: Point, to: Point? }
data Bill is Json { cost: Int, treasury: Int }

fn zone(caller: SignedIn<Text>, request: Request, city_id: Str, zoning: Zoning) -> Response {
  lots = grid.rectangle(zoning.from, zoning.to else zoning.from)
  database.write(request, caller, (state, tx) => {
    state.as_mayor(tx, city_id, (city, borough) => {
      cost = city.rezone(borough, lots, zoning.zone)
      http.json_of(200, Bill { cost, treasury: city.boroughs[borough].treasury })
    })
  })
}

data Closure is Json { at: Point, closed: Bool }

fn set_closed(caller: SignedIn<Text>, request: Request, city_id: Str, sent: Closure) -> Response {
  lot = sent.at.lot()
  database.write(request, caller, (state, tx) => {
    state.as_mayor(tx, city_id, (city, borough) => city.set_closed(borough, lot, sent.closed))
    http.empty(204)
  })
}

data Consent is Json { from: Point, to: Point, consent: Bool }

fn set_consent(caller: SignedIn<Text>, request: Request, city_id: Str, sent: Consent) -> Response {
  crossing = grid.crossing_between(sent.from.lot(), sent.to.lot())
    else fail Refusal.not_a_crossing.to_error()
  database.write(request, caller, (state, tx) => {
    state.as_mayor(tx, city_id, (city, borough) => {
      city.set_consent(borough, crossing, sent.consent)
      http.json_of(200, views.bridge_view(city, crossing))
    })
  })
}

data NewOrder is Json { from: Point, to: Point, trains: Trains }

fn set_order(caller: SignedIn<Text>, request: Request, city_id: Str, order: NewOrder) -> Response {
  line =
    metro.line_between(order.from.lot(), order.to.lot()) else fail Refusal.not_a_line.to_error()
  database.write(request, caller, (state, tx) => {
    state.as_mayor(tx, city_id, (city, borough) => {
      city.set_order(borough, line, order.trains)
      http.json_of(200, views.line_view(city, line))
    })
  })
}

data Tax is Json { percent: TaxPercent }

fn set_tax(caller: SignedIn<Text>, request: Request, city_id: Str, tax: Tax) -> Response {
  database.write(request, caller, (state, tx) => {
    state.as_mayor(tx, city_id, (city, borough) => city.set_tax(borough, tax.percent))
    http.empty(204)
  })
}
