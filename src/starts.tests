import ./logs { Compressor, Log, Rows }
import ./testing/hand_made { readings_of }
import ./testing/times { hour }

// A rest that ends at 5 °C, and then these readings, half an hour apart.
fn peaks_after_rest(compressor: Compressor, insides: [Celsius]) -> Peaks {
  rest = readings_of([5, 5], compressor: :off, first: hour(1))
  later = readings_of(insides, compressor: compressor, first: hour(2))
  routine = steps.screen(Log("A", Rows { readings: rest + later }), []).routine
  peaks_since(local_time.date(hour(0)), routine)
}

test "a running compressor's readings count once it has gained nothing in two hours" {
  expect peaks_after_rest(:on, [9, 9, 9, 9, 9]) == Peaks { daily: [9], latest: 9 }
  expect peaks_after_rest(:on, [9, 9, 9, 9]) == Peaks { daily: [5], latest: 5 }
  expect peaks_after_rest(:on, [9, 9, 9, 9, 8.99]) == Peaks { daily: [5], latest: 5 }
}

test "cooling that stalls counts, however far it had come" {
  expect peaks_after_rest(:on, [20, 15, 9, 9, 9, 9, 9]) == Peaks { daily: [9], latest: 9 }
}

test "one glitch at the end isn't where the unit stays" {
  expect peaks_after_rest(:off, [4, 4.1, 30]) == Peaks { daily: [30], latest: 4.1 }
}
