fn crest(place: F64, excess: F64) -> Symptom { Symptom { kind: :late_high, place, excess } }

test "two crests that take turns to fail have a course each" {
  samples: List<List<Symptom>> = [
    [crest(10.0, 0.5), crest(20.0, -0.7)],
    [crest(21.0, 0.4), crest(11.0, -0.6)],
    [Symptom { kind: :late_low, place: 10.0, excess: -0.2 }],
  ]

  expect courses(samples) == [[0.5, -0.6, absent], [-0.7, 0.4, absent]]
}

test "samples only exceed a bar together if they do so in the same way" {
  low = Symptom { kind: :late_low, excess: 0.9 }
  expect all_exceed([[crest(1.0, 0.6)], [crest(9.0, 0.9)], [failure]], 0.5)
  expect not all_exceed([[crest(1.0, 0.4)], [failure]], 0.5)
  expect not all_exceed([[crest(1.0, 0.6)], [low]], 0.5)
}
