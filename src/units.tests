// These tests cover the ranking, and any unit's assessment. Each rule's own tests are in rules/.
import ./logs { Celsius }
import ./testing/simulated { Fridge }

test "the leakiest unit is first, ties go by name, and units with no holdover are last" {
  fridges = [
    Fridge { unit: "none", outages: [] },
    Fridge { unit: "good", time_constant: 80.0 },
    Fridge { unit: "tie 2" },
    Fridge { unit: "tie 1" },
    Fridge { unit: "worst", time_constant: 20.0 },
  ]
  expect rank(fridges.map(fridge => fridge.log()), 35).map(one => one.unit)
    == ["worst", "tie 1", "tie 2", "good", "none"]
}

test "wild readings never stop the assessment or give a negative holdover" (
  glitches: List<(u16, u8, Celsius, Celsius, logs.Compressor)>,
  room: HotRoom,
) {
  set_time_limit(120s)
  var rows = Fridge { days: 10, outages: [(120, 6)] }.rows()
  for (position, length, inside, room_reading, compressor) in glitches {
    for edit reading in rows.readings[Int(position) % 1100..][..Int(length)] {
      reading = logs.Reading { time: reading.time, inside, room: room_reading, compressor }
    }
  }

  minutes = assess(Log("A", rows), room).minutes()
  expect minutes is none or (minutes is some(promised) and promised >= 0)
}
