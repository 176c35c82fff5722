// The plots that were asked for.
import ./measures { Meters }
import ./planes { Facing }

pub data Sides { width: Meters, depth: Meters }

type Bearing = Int where 0 <= it <= 359

// The facings from `from` clockwise to `to`
pub data Arc { from: Bearing, to: Bearing }

pub fn Arc.allows(self, facing: Facing) -> Bool {
  if facing == planes.level { return true }
  if @from <= @to { @from <= facing <= @to } else { facing >= @from or facing <= @to }
}

pub type Count = Int where 1 <= it <= 1000, "has to be from 1 to 1000"

pub data Request { sides: Sides, arc: Arc?, count: Count }
