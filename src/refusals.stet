// The ways in which the game refuses a player. A case's name is the code that the client gets.
import error

pub type Refusal =
  | not_host
  | already_a_mayor
  | city_full
  | not_your_land
  | cannot_afford
  | people_live_there
  | not_homes
  | not_a_crossing
  | no_neighbor
  | not_a_line
  | too_many_lines

pub fn Refusal.to_error(self) -> error.Error {
  code: error.Sentence = "{self}"
  match self {
    :not_host => error.forbidden("Only the host can do that.", code)
    :already_a_mayor => error.conflict("You already govern a borough of this city.", code)
    :city_full => error.conflict("Every borough of this city has a mayor.", code)
    :not_your_land => error.forbidden("That land isn't in your borough.", code)
    :cannot_afford => error.conflict("Your borough's treasury can't pay for that.", code)
    :people_live_there => error.conflict("Homes can only be rezoned once they're empty.", code)
    :not_homes => error.conflict("Only homes can be closed or reopened.", code)
    :not_a_crossing =>
      error.bad_request("A bridge joins two lots that face each other across a border.", code)
    :no_neighbor => error.conflict("There's no borough on the other side yet.", code)
    :not_a_line => error.bad_request("A line joins two different lots.", code)
    :too_many_lines => error.conflict("A borough can only have orders on eight lines.", code)
  }
}
