// A measured part, with all of its trouble spots.
import ./limits { Limits }
import ./spots { Spot }
import ./thickness { Measurement }
import ./trouble { Trouble }

pub type Survey {
  pub readonly measured: Measurement,
  pub readonly limits: Limits,
  by_trouble: List<List<Spot>>,
}

pub fn Survey.new(take measured: Measurement, limits: Limits) -> Survey {
  by_trouble = Trouble.all.map(trouble => spots.find(trouble, measured, limits))
  Survey { measured, limits, by_trouble }
}

// The worst spot comes first.
pub fn Survey.spots(self, trouble: Trouble) -> [Spot] { @by_trouble[Int(trouble)] }

pub fn Survey.is_sound(self) -> Bool { @by_trouble.all(found => found.is_empty()) }
