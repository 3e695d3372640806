// The three stability margins: whether a loop keeps one, and how large it is.
import ./frequency_response { Loop }
import ./nyquist { Zone }

// A margin is measured between `worst` and `best`, to `places` decimal places.
pub table Margin | label: Str         | unit: Str | worst: F64 | best: F64 | places: Size {
  gain           | "gain margin"      | ""        | 1.0        | 100.0     | 2
  phase          | "phase margin"     | "°"       | 0.0        | 180.0     | 1
  sensitivity    | "peak sensitivity" | ""        | 100.0      | 1.0       | 2
}

// The least gain or phase margin, or the greatest peak sensitivity, that's acceptable.
pub data Required { margin: Margin, value: F64 }

pub fn zone_of(margins: [Required]) -> Zone {
  var zone = Zone {}
  for required in margins {
    match required.margin {
      :gain => zone.gain_factor = max(zone.gain_factor, required.value)
      :phase => zone.angle = max(zone.angle, required.value.to_radians())
      :sensitivity => zone.radius = max(zone.radius, 1.0 / required.value)
    }
  }

  zone
}

// True only if the loop is shown to be stable, with this margin.
pub fn keeps(circuit: Loop, required: Required) -> Bool {
  nyquist.sweep(circuit, zone_of([required])) == 0
}

// The best value of the margin that the loop keeps, so it's rounded to the safe side. Returns none
// if it doesn't even keep the worst.
pub fn measure(circuit: Loop, margin: Margin) -> F64? {
  if not keeps(circuit, Required { margin, value: margin.worst }) { return none }
  if keeps(circuit, Required { margin, value: margin.best }) { return margin.best }

  scale = 10.0.powi(margin.places)
  var kept = margin.worst * scale, missed = margin.best * scale
  while (kept - missed).abs() > 1.0 {
    middle = ((kept + missed) / 2.0).floor()
    if keeps(circuit, Required { margin, value: middle / scale }) {
      kept = middle
    } else {
      missed = middle
    }
  }

  kept / scale
}
