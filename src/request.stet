// The plots that were asked for.
import ./measures { Hundredths, Length }
import ./planes { Facing }

pub data Sides { width: Length, depth: Length }

pub Sides is Shown {
  fn text(self) -> Text { "{@width}x{@depth}" }
}

pub Sides is FromText {
  misfit = "has to be two lengths above zero with at most two decimal places, such as 20x30"

  fn read(text: Str) -> Sides? {
    (width, depth) = text.cut('x')
    Sides { width: try length_in(width), depth: try length_in(try depth) }
  }
}

fn length_in(text: Str) -> Length? { Length.of(try Hundredths.read(text)) }

type Bearing = Int where 0 <= it <= 359

// The facings from `from` clockwise to `to`
pub data Arc { from: Bearing, to: Bearing }

pub Arc is Shown {
  fn text(self) -> Text { "{@from}-{@to}" }
}

pub Arc is FromText {
  misfit = "has to be two whole degrees from 0 to 359, such as 315-45"

  fn read(text: Str) -> Arc? {
    (from, to) = text.cut('-')
    Arc { from: try bearing_in(from), to: try bearing_in(try to) }
  }
}

fn bearing_in(text: Str) -> Bearing? { Bearing.of(try text.parse_digits(10)) }

pub fn Arc.allows(self, facing: Facing) -> Bool {
  // Going clockwise from its start, a facing comes no later than its end.
  claim result == (facing == -1 or (facing - @from).floor_mod(360) <= (@to - @from).floor_mod(360))

  if facing == planes.level { return true }
  if @from <= @to { @from <= facing <= @to } else { facing >= @from or facing <= @to }
}

pub type Count = Int where 1 <= it <= 1000, "has to be from 1 to 1000"

pub data Request { sides: Sides, arc: Arc?, count: Count }
