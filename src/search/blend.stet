// Looks between samples for a place where none of several excesses is above 0.
//
// There may be one although some excess is above 0 at every sample. A place between the samples is
// a weighted mean of them, and an excess that runs straight has the same mean of its values there.

const negligible = 1e-10

// Each row has a value for each of `width` samples. Returns weights for the samples, which add up
// to 1, under which no row's mean is above 0. Returns none if there are none.
internal fn likeliest_weights(rows: [List<F64>], width: Size) -> List<F64>? {
  // This is the simplex method for a matrix game. Each row is scaled, and moved to lie from 1 to 3.
  // Weights that keep each row's sum within 1 are then made as large as they can be.
  scaled = rows.filter(row => row.any(value => value > 0.0)).map(row => {
    size = row.map(value => value.abs()).max() else panic("it has a value")
    row.map(value => value / size + 2.0)
  })

  if scaled.is_empty() { return List.filled(width, 1.0 / F64(width)) }
  (count, last) = (scaled.size, width + scaled.size)
  var tableau = List.filled_by(count, at => {
    scaled[at] + List.filled_by(count + 1, k => if k == at or k == count { 1.0 } else { 0.0 })
  })

  tableau.push(List.filled(width, -1.0) + List.filled(count + 1, 0.0))
  var basis = List.filled_by(count, at => width + at)
  for _ in 0..last {
    column = tableau[count][..last].find_min_by(cost => cost) else panic("there's a sample")
    if tableau[count][column] > -negligible {
      total = tableau[count][last]
      if total < 0.5 - negligible { return none }
      return List.filled_by(width, k => if basis.find(k) is some(at) {
        tableau[at][last] / total
      } else {
        0.0
      })
    }

    leaving = tableau[..count].find_min_by(line => {
      if line[column] > negligible { line[last] / line[column] } else { F64.infinity() }
    }) else panic("there's a row")

    pivot = tableau[leaving].map(value => value / tableau[leaving][column])
    for edit line in tableau {
      factor = line[column]
      for k, value in pivot { line[k] -= factor * value }
    }

    (tableau[leaving], basis[leaving]) = (pivot, column)
  }

  // The method can go in circles, which rules nothing out.
  List.filled(width, 1.0 / F64(width))
}
