// One game: a city, its boroughs and their mayors.
import server/store

pub const max_boroughs = 6

pub type Name = Text
  where not it.is_blank() and it.char_count() <= 60, "must have 1 to 60 characters"

// A borough's position in its city's list, which also fixes where it lies on the map.
pub type BoroughId = Int where 0 <= it < max_boroughs

pub data Mayor { id: Text, name: Text }

// A borough whose mayor has left carries on as it was, until someone else takes it over.
pub data Borough { name: Name, mayor: Mayor? }

pub type City {
  pub readonly name: Name,
  pub readonly boroughs: List<Borough>,
  pub readonly host: BoroughId = 0,  // This borough's mayor is the host.
}

pub City is store.Row, Equal

pub fn City.new(name: Name, borough_name: Name, founder: Mayor) -> City {
  City { name, boroughs: [Borough { name: borough_name, mayor: founder }] }
}

pub fn City.borough_of_mayor(self, member_id: Str) -> BoroughId? {
  claim if result is some(id) { @boroughs[id].mayor?.id == member_id }

  BoroughId(try @boroughs.find_where(borough => borough.mayor?.id == member_id))
}

pub fn City.has_mayors(self) -> Bool { @boroughs.any(borough => borough.mayor is not none) }

// A host who resigns is followed by the mayor of the first borough that has one.
pub fn City.resign(edit self, id: BoroughId) {
  @boroughs[id].mayor = none
  if id == @host and @boroughs.find_where(borough => borough.mayor is not none) is some(next) {
    @host = BoroughId(next)
  }
}
