// How measures are printed, in the summary and in the tables.
import ./plots { Plot }

pub fn degrees(hundredths: Int) -> Text { "{hundredths / 100}.{(hundredths % 100).zero_pad(2)}" }

// Four places are enough for the area of the smallest cell.
pub fn number(value: F64) -> Text { value.round_to(4).without_exponent() }

// Returns the values that the summary and the table both give for a plot.
pub fn plot_values(rank: Int, plot: Plot) -> List<Text> {
  place = plot.place
  [
    "{rank + 1}",
    "{plot.patch}",
    "{place.north + 1}",
    "{place.west + 1}",
    "{place.columns}",
    "{place.rows}",
    "{place.fall / 1000}.{(place.fall % 1000).zero_pad(3)}",
    "{plot.facing}",
    "{plot.cut / 10}.{plot.cut % 10}",
  ]
}
