// Lays out the family tree, with a row for each generation.
import ./records { Id, Plant, Records }

// `across` is in columns from the middle of the drawing.
pub data Spot { key id: Id, row: Size, across: F64 }

pub fn lay_out(records: Records) -> List<Spot> {
  generations = records.generations() else panic("a notebook has no cycle")
  var spots = List<Spot>()
  for row in 0..=(generations.max() else return []) {
    var plants = List<Plant>()
    for place, plant in records.plants {
      if generations[place] == row { plants.push(plant) }
    }

    // Putting each plant near its parents spares most of the lines from crossing.
    plants.sort_by(plant => parents_middle(records, plant, spots))
    for column, plant in plants {
      spots.push(Spot { id: plant.id, row, across: F64(column) - F64(plants.size - 1) / 2.0 })
    }
  }

  spots
}

// It's in hundredths of a column, since floats aren't sort keys.
fn parents_middle(records: Records, plant: Plant, spots: [Spot]) -> Int {
  parents = records.parents_of(plant) else return 0
  above = spots.filter(spot => parents.has(spot.id))
  above.sum(spot => (spot.across * 100.0).to_int_clamped(-10_000, 10_000)) / above.size
}
