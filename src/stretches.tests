import ./logs { Log, Rows }
import ./testing/edits { with_gap }
import ./testing/hand_made { readings_of }
import ./testing/times { hour }

fn split_rows(take rows: Rows) -> List<(Int, Int)> {
  split(steps.screen(Log("A", rows), []).outage_steps)
}

test "an outage is one stretch until a gap splits it" {
  rows = Rows { readings: readings_of([4, 4.2, 4.4, 4.6, 4.8, 5]) }
  expect split_rows(rows) == [(0, 5)]
  expect split_rows(with_gap(rows, hour(1), hour(1) + 1m)) == [(0, 1), (1, 3)]
  expect split_rows(Rows {}).is_empty()
}
