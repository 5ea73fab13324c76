// Proves that no GET of a city gives away what its caller may not see, even by a refusal. Nothing
// calls this code.
part of state

import markup

// Each GET route that reads one city. Add a case for each new one.
pub type Get = view(city_id: Text) | map(city_id: Text) | reports(city_id: Text, limit: Size)

type Outcome = view(CityView) | map(Html) | reports(ReportList) | refused(error.Error)

fn outcome_of(state: State, member_id: Str, get: Get) -> Outcome {
  {
    match get {
      :view(city_id) => Outcome.view(replies.city_view(state, member_id, city_id))
      :map(city_id) => Outcome.map(replies.map_picture(state, member_id, city_id))
      :reports(city_id, limit) =>
        Outcome.reports(replies.report_list(state, member_id, city_id, limit))
    }
  } catch refusal {
    Outcome.refused(refusal)
  }
}

// Adding, changing or removing a report makes no difference to anyone but its borough's mayor.
pub fn hidden_report_changes_no_reply(
  edit state: State,
  member_id: Str,
  get: Get,
  key: (Text, Int, Int),
  other: Report?,
) -> ProofOnly<Bool> fails nothing {
  claim result

  (city_id, borough, _) = key
  if state.cities.get(city_id) is some(city)
      and city.boroughs.get(borough) is some(reported_on)
      and governs(member_id, reported_on) {
    return proof_only(true)
  }

  before = outcome_of(state, member_id, get)
  if other is some(report) { state.reports.put(key, report) } else { state.reports.remove(key) }
  after = outcome_of(state, member_id, get)
  proof_only(identical(before, after))
}

// Founding, changing or deleting a city makes no difference to anyone who isn't one of its mayors.
pub fn hidden_city_changes_no_reply(
  edit state: State,
  member_id: Str,
  get: Get,
  city_id: Str,
  other: City?,
) -> ProofOnly<Bool> fails nothing {
  claim result

  if is_mayor(state.cities.get(city_id), member_id) or is_mayor(other, member_id) {
    return proof_only(true)
  }

  before = outcome_of(state, member_id, get)
  if other is some(city) { state.cities.put(city_id, city) } else { state.cities.remove(city_id) }
  after = outcome_of(state, member_id, get)
  proof_only(identical(before, after))
}
