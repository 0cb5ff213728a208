// Holds the rows of a ranked list still, while their scores change and rows come and go.
import ./app { Row }

// Each paper that has been in the list has a place, counting from the top. It keeps that while its
// row is gone, so that the row can come back to it.
pub type Lineup { places: Map<Size, Size> }

pub fn Lineup.new() -> Lineup { Lineup { places: Map() } }

// Returns the rows of a fresh ranking, each in its place. Those that are new get places at the end.
pub fn Lineup.arrange(edit self, ranked: [Row]) -> List<Row> {
  for row in ranked {
    if not @places.has(row.paper) { @places[row.paper] = @places.size }
  }

  var rows = copy ranked
  rows.sort_by_int(row => @places[row.paper])
  rows
}

// Returns the position in `rows` for a highlight that was on `before[at]`. That's the same paper's
// row, or else the first that's left of those below it, or else the nearest of those above.
pub fn nearest_row(rows: [Row], before: [Size], at: Size) -> Size {
  positions = Map.of_pairs(List.filled_by(rows.size, row => (rows[row].paper, row)))
  nearest = before[at..].first_where(paper => positions.has(paper))
    else before[..at].last_where(paper => positions.has(paper))
    else return 0
  positions[nearest]
}

// Returns the position in `rows` that's nearest to this paper's place.
pub fn Lineup.row_near(self, rows: [Row], paper: Size) -> Size {
  nearest_row(rows, @places.keys(), @places[paper])
}
