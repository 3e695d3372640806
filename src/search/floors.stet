// Tells from a block's samples what may lie between them.
import ../controller { Action }
import ./blocks { Block, Reaches, has_unsampled_values, middle_of, reach_of }
import ./symptom { Course }

// A lower bound on an excess all over a block, given by its value at each sample. A place between
// the samples is a weighted mean of them, and the floor there is the same mean of its values. So
// settings are of no use wherever a floor is above 0.
internal type Floor = List<F64>

// A sag counts for more than a bulge, since it may be a kink near one end.
const sag_weight = 2.0

// In the simplex method, anything smaller is taken for the rounding of floats.
const negligible = 1e-10

// That method needs values above 0, so floors are scaled to lie within 1 of 0, and lifted by this.
const lift = 2.0

// Lowers a course by several times as much as it bends between neighboring samples. If the symptom
// is smooth, straight lines between the samples then stay below it.
internal fn under(course: Course, block: Block, reaches: Reaches) -> Floor {
  var floor = copy course, stride = 1
  for action in reverse Action.all {
    part = block.part(action)
    if has_unsampled_values(part) {
      share = (F64(middle_of(part)) / F64(part.lowest)).ln() / (2.0 * reach_of(part))
      for at in 0..course.size {
        // This sample is one of three that differ only in this part, and are a stride apart.
        first = at - at / stride % 3 * stride
        rise = course[first + 2 * stride] - course[first]
        bend = course[first + stride] - course[first] - share * rise

        // Three samples don't show a bend that goes both ways, which grows quickly with the reach.
        floor[at] -= max(bend, -sag_weight * bend) + reaches.of(action).powi(2) * rise.abs()
      }
    }

    stride *= min(part.last_position() + 1, 3)
  }

  floor
}

// Floors may leave a gap between the samples, although one of them is above 0 at every sample. This
// returns weights for the `width` samples, which add up to 1, under which no floor is above 0. It
// returns none if there's no such place.
internal fn likeliest_weights(rows: [Floor], width: Size) -> List<F64>? {
  // This is the simplex method for a matrix game. Weights that keep each lifted row's sum within 1
  // are made as large as they can be. The highest row's mean is then 1 over their total.
  scaled = rows.filter(row => row.any(value => value > 0.0)).map(row => {
    size = row.map(value => value.abs()).max() else panic("it has a value")
    row.map(value => value / size + lift)
  })

  if scaled.is_empty() { return List.filled(width, 1.0 / F64(width)) }
  (count, last) = (scaled.size, width + scaled.size)
  var tableau = List.filled_by(count, at => {
    scaled[at] + List.filled_by(count + 1, k => if k == at or k == count { 1.0 } else { 0.0 })
  })

  tableau.push(List.filled(width, -1.0) + List.filled(count + 1, 0.0))
  var basis = List.filled_by(count, at => width + at)
  for _ in 0..last {
    column = tableau[count][..last].find_min_by(cost => cost) else panic("there's a sample")
    if tableau[count][column] > -negligible {
      total = tableau[count][last]
      if total < 1.0 / lift - negligible { return none }
      return List.filled_by(width, k => if basis.find(k) is some(at) {
        tableau[at][last] / total
      } else {
        0.0
      })
    }

    leaving = tableau[..count].find_min_by(line => {
      if line[column] > negligible { line[last] / line[column] } else { F64.infinity() }
    }) else panic("there's a row")

    pivot = tableau[leaving].map(value => value / tableau[leaving][column])
    for edit line in tableau {
      factor = line[column]
      for k, value in pivot { line[k] -= factor * value }
    }

    (tableau[leaving], basis[leaving]) = (pivot, column)
  }

  // The method can go in circles, which rules nothing out.
  List.filled(width, 1.0 / F64(width))
}
