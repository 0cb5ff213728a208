// Holds the rows of a ranked list still, while their scores change and rows come and go.
import ./app { Row }

// Each paper that has been in the list has a place, counting from the top. It keeps that while its
// row is gone, so that the row can come back to it.
pub type Lineup { places: Map<Size, Size> }
  claim every _, place in @places { place < @places.size }
  claim every a, place_a in @places {
    every b, place_b in @places { a == b or place_a != place_b }
  }

pub fn Lineup.new() -> Lineup { Lineup { places: Map() } }

pub spec fn Lineup.is_new(self) -> Bool { @places.size == 0 }

spec fn Lineup.is_above(self, a: Size, b: Size) -> Bool {
  @places.get(a) is some(place_a) and @places.get(b) is some(place_b) and place_a < place_b
}

// Whether each of the rows has a place, and they're in the order of those places.
pub spec fn Lineup.orders(self, rows: [Row]) -> Bool {
  every i in 0..rows.size {
    @places.has(rows[i].paper)
      and every j in i + 1..rows.size { @is_above(rows[i].paper, rows[j].paper) }
  }
}

// Whether each paper that had a place in `earlier` has the same one here.
pub spec fn Lineup.keeps(self, earlier: Lineup) -> Bool {
  every paper, place in earlier.places { @places.get(paper) == place }
}

// Returns the rows of a fresh ranking, each in its place. Those that are new get places at the end.
pub fn Lineup.arrange(edit self, ranked: [Row]) -> List<Row> {
  claim is_permutation(result, ranked)
  claim @keeps(old self)
  claim if ranked.all_distinct(row => row.paper) { @orders(result) }
  claim if ranked.all_distinct(row => row.paper) and (old self).is_new() { result == ranked }

  for at, row in ranked {
    invariant if ranked.all_distinct(each => each.paper) and (old self).is_new() {
      @places.size == at
        and (every i in 0..at { @places.get(ranked[i].paper) == i })
        and every i in at..ranked.size { not @places.has(ranked[i].paper) }
    }

    if not @places.has(row.paper) { @places[row.paper] = @places.size }
  }

  var rows = copy ranked
  rows.sort_by_int(row => @places[row.paper])
  rows
}

// However many changes lie between two screens of one stay, no two rows are the other way round.
pub proof fn no_two_rows_change_places(
  earlier: Lineup,
  before: [Row],
  later: Lineup,
  after: [Row],
) {
  require earlier.orders(before), later.orders(after), later.keeps(earlier)

  claim every i in 0..before.size {
    every j in i + 1..before.size {
      every k in 0..after.size {
        every l in k + 1..after.size {
          not (before[i].paper == after[l].paper and before[j].paper == after[k].paper)
        }
      }
    }
  }
}

// Returns the position in `rows` for a highlight that was on `before[at]`. That's the same paper's
// row, or else the first that's left of those below it, or else the nearest of those above.
pub fn nearest_row(rows: [Row], before: [Size], at: Size) -> Size {
  positions = Map.of_pairs(List.filled_by(rows.size, row => (rows[row].paper, row)))
  nearest = before[at..].first_where(paper => positions.has(paper))
    else before[..at].last_where(paper => positions.has(paper))
    else return 0
  positions[nearest]
}

// Returns the position in `rows` that's nearest to this paper's place.
pub fn Lineup.row_near(self, rows: [Row], paper: Size) -> Size {
  nearest_row(rows, @places.keys(), @places[paper])
}
