// What mayors are shown of a city. These have their own types, so that a field that's added to the
// stored city isn't sent by accident.
import json { Json }
import ./city { BoroughId }
import ./state { Seat }

pub data CityView {
  name: Text,
  your_borough: BoroughId,
  host_borough: BoroughId,
  boroughs: List<BoroughView>,
}

pub CityView is Json

pub data BoroughView { id: BoroughId, name: Text, mayor: Text? }
pub BoroughView is Json { writes_null = true }

pub fn city_view(seat: Seat) -> CityView {
  city = seat.city
  var boroughs = List<BoroughView>()
  for id, borough in city.boroughs {
    boroughs.push(BoroughView { id, name: borough.name, mayor: borough.mayor?.name })
  }

  CityView { name: city.name, your_borough: seat.borough, host_borough: city.host, boroughs }
}
