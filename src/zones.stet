// What a lot can be used for.
import json { Json }

// `dwellings` is how many households a lot holds, and `jobs` how many workers. `price` is paid
// once, and `upkeep` and `wage` every night.
pub table Zone | symbol: Str | price: Int | upkeep: Int | dwellings: Int | jobs: Int | wage: Int {
  empty        | "."         | 0          | 0           | 0              | 0         | 0
  street       | "#"         | 100        | 10          | 0              | 0         | 0
  homes        | "H"         | 400        | 20          | 8              | 0         | 0
  shops        | "S"         | 500        | 20          | 0              | 8         | 200
  factory      | "F"         | 1000       | 50          | 0              | 20        | 240
  park         | "P"         | 500        | 30          | 0              | 0         | 0
  station      | "T"         | 2000       | 50          | 0              | 0         | 0
}

pub Zone is Json

// No zone has both homes and jobs.
pub fn Zone.capacity(self) -> Int { @dwellings + @jobs }
