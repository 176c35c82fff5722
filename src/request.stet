// The landforms to avoid and the plots to find, as the command line gives them.
import ./landform { Landform }
import ./measures { Hundredths, Length }
import ./planes { Facing }

// The landforms to keep out of patches
pub data Avoid { ridges: Bool = false, valleys: Bool = false }

pub Avoid is Shown {
  fn text(self) -> Text {
    [(@ridges, "ridge"), (@valleys, "valley")].filter(each => each.0).map(each => each.1).join(",")
  }
}

pub Avoid is FromText {
  misfit = "has to be ridge, valley, or both with a comma"

  fn read(text: Str) -> Avoid? {
    names = text.split(',').list()
    if not names.all(name => name == "ridge" or name == "valley") { return none }
    Avoid { ridges: names.has("ridge"), valleys: names.has("valley") }
  }
}

pub spec fn Avoid.has(self, name: Landform) -> Bool {
  (@ridges and name == :ridge) or (@valleys and name == :valley)
}

pub fn Avoid.all_of(repeats: [Avoid]) -> Avoid {
  Avoid { ridges: repeats.any(each => each.ridges), valleys: repeats.any(each => each.valleys) }
}

pub data Sides { width: Length, depth: Length }

pub Sides is Shown {
  fn text(self) -> Text { "{@width}x{@depth}" }
}

pub Sides is FromText {
  misfit = "has to be two lengths above zero with at most two decimal places, such as 20x30"

  fn read(text: Str) -> Sides? {
    (width, depth) = text.cut('x')
    Sides { width: try length_in(width), depth: try length_in(try depth) }
  }
}

fn length_in(text: Str) -> Length? { Length.of(try Hundredths.read(text)) }

type Bearing = Int where 0 <= it <= 359

// The facings from `from` clockwise to `to`
pub data Arc { from: Bearing, to: Bearing }

pub Arc is Shown {
  fn text(self) -> Text { "{@from}-{@to}" }
}

pub Arc is FromText {
  misfit = "has to be two whole degrees from 0 to 359, such as 315-45"

  fn read(text: Str) -> Arc? {
    (from, to) = text.cut('-')
    Arc { from: try bearing_in(from), to: try bearing_in(try to) }
  }
}

fn bearing_in(text: Str) -> Bearing? { Bearing.of(try text.parse_digits(10)) }

pub fn Arc.allows(self, facing: Facing) -> Bool {
  // Going clockwise from its start, a facing comes no later than its end.
  claim result == (facing == -1 or (facing - @from).floor_mod(360) <= (@to - @from).floor_mod(360))

  if facing == planes.level { return true }
  if @from <= @to { @from <= facing <= @to } else { facing >= @from or facing <= @to }
}

pub type Count = Int where 1 <= it <= 1000, "has to be from 1 to 1000"

// The plots that were asked for
pub data Request { sides: Sides, arc: Arc?, count: Count }
