// Holds the rows of a ranked list still, while their scores change and rows come and go.
import ./app { Row }

// Each paper that has been in the list has a place, counting from the top. It keeps that while its
// row is gone, so that the row can come back to it.
pub type Lineup { places: Map<Size, Size> }

pub fn Lineup.new() -> Lineup { Lineup { places: Map() } }

// Returns the rows of a fresh ranking, each in its place. Those that are new get places at the end.
pub fn Lineup.arrange(edit self, ranked: [Row]) -> List<Row> {
  for row in ranked {
    if not @places.has(row.paper) { @places[row.paper] = @places.size }
  }

  var rows = copy ranked
  rows.sort_by_int(row => @places[row.paper])
  rows
}
