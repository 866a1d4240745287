// A measured part, with all of its trouble spots.
import ./grid { Point }
import ./limits { Limits }
import ./spots { Spot, are_spots_of }
import ./thickness { Measurement }
import ./trouble { Trouble }

pub type Survey {
  pub readonly measured: Measurement,
  pub readonly limits: Limits,
  by_trouble: List<List<Spot>>,
}
  claim @by_trouble.size == Trouble.all.size
  claim every trouble: Trouble {
    are_spots_of(trouble, @measured.wall, @limits, @by_trouble[Int(trouble)])
  }

pub fn Survey.new(take measured: Measurement, limits: Limits) -> Survey {
  claim result.measured == measured and result.limits == limits

  by_trouble = Trouble.all.map(trouble => spots.find(trouble, measured, limits))
  Survey { measured, limits, by_trouble }
}

// The worst spot comes first.
pub fn Survey.spots(self, trouble: Trouble) -> [Spot] {
  claim are_spots_of(trouble, @measured.wall, @limits, result)

  @by_trouble[Int(trouble)]
}

pub fn Survey.has(self, trouble: Trouble) -> Bool {
  claim result == any cube: Point { trouble.applies(cube, @measured.wall, @limits) }

  prove if @spots(trouble).first() is some(spot) {
    trouble.applies(spot.worst, @measured.wall, @limits)
  }

  not @spots(trouble).is_empty()
}

pub fn Survey.is_sound(self) -> Bool {
  // A part passes just if none of its cubes has any kind of trouble.
  claim result == every trouble: Trouble {
    every cube: Point { not trouble.applies(cube, @measured.wall, @limits) }
  }

  prove every trouble: Trouble {
    if @spots(trouble).first() is some(spot) {
      trouble.applies(spot.worst, @measured.wall, @limits)
    }
  }

  @by_trouble.all(found => found.is_empty())
}
