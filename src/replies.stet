// What each GET of one city returns, as a function of the stored data and the caller. privacy.stet
// proves what these keep hidden, so put any new logic here and not in a handler.
import json { Json }
import markup
import ./picture
import ./reports { Report }
import ./state { State }
import ./views { CityView }

pub fn city_view(state: State, member_id: Str, city_id: Str) -> CityView {
  views.city_view(state.seat(member_id, city_id))
}

pub fn map_picture(state: State, member_id: Str, city_id: Str) -> Html {
  picture.draw(state.seat(member_id, city_id).city)
}

pub data ReportList { borough_name: Text, reports: List<Report> }
pub ReportList is Json

pub fn report_list(state: State, member_id: Str, city_id: Str, limit: Size) -> ReportList {
  seat = state.seat(member_id, city_id)
  ReportList {
    borough_name: seat.city.boroughs[seat.borough].name,
    reports: state.latest_reports(member_id, city_id, limit),
  }
}
