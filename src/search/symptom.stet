// The ways in which settings fail, or come near to failing. They only guide the search.
//
// A margin or a figure is the worst of several crests or crossings. So it has kinks and jumps as
// the settings change, and a few that pass can hide in one. Each symptom by itself changes
// smoothly.

internal type Kind =
  | noise
  | approach         // The Nyquist curve comes nearest to -1.
  | axis_crossing    // It crosses the negative real axis.
  | axis_graze       // It turns back at about that axis.
  | circle_crossing  // It crosses the unit circle.
  | circle_graze     // It turns back at about that circle.
  | last_circle      // With no lag, it ends by going around and around.
  | peak             // The response to a load step has a crest.
  | swing_back       // It has a trough.
  | late_high        // It's on the load's side, at or after the recovery time.
  | late_low         // It's on the other side then.
  | other

// Settings fail if the excess is above 0. The place is a time, or the logarithm of a frequency.
internal data Symptom { kind: Kind, place: F64 = 0.0, excess: F64 }

// One symptom's excess at each of a block's samples.
internal type Course = List<F64>

// A failure that has no measure, such as being unstable.
internal const failure = Symptom { kind: :other, excess: 1.0 }

// The excess of a symptom that isn't there at all.
const absent = -1.0

// A poor stand-in has to fall well out of line, or a course would look straighter than it is.
const mismatch_weight = 4.0

internal fn worst_excess(symptoms: [Symptom]) -> F64 {
  symptoms.max_by(each => each.excess)?.excess else absent
}

fn Symptom.nearest(self, others: [Symptom]) -> Symptom? {
  var least = F64.infinity(), found: Symptom? = none
  for other in others {
    distance = (other.place - @place).abs()
    if other.kind == @kind and distance < least { (least, found) = (distance, other) }
  }

  found
}

// The excess that one of a sample's own symptoms has in another sample. The nearest there may
// really go with a different one of its own. Then it only stands in as far as those two are alike.
fn Symptom.among(self, own: [Symptom], others: [Symptom]) -> F64 {
  other = @nearest(others) else return absent
  partner = other.nearest(own) else panic("this symptom is of that kind")
  other.excess - mismatch_weight * (partner.excess - @excess).abs()
}

// Takes the symptoms of several samples of similar settings. Each that fails, and is the worst or
// the first of its kind in its sample, has a course.
internal fn courses(samples: [List<Symptom>]) -> List<Course> {
  var found = List<Course>()
  for at, symptoms in samples {
    for each in symptoms {
      if each.excess <= 0.0 or found.any(course => course[at] == each.excess) { continue }
      rivals = symptoms.filter(other => other.kind == each.kind)
      if rivals.all(other => other.excess <= each.excess)
          or rivals.all(other => other.place >= each.place) {
        found.push(samples.map(others => each.among(symptoms, others)))
      }
    }
  }

  found
}

// Whether one kind of symptom is above the bar in every sample that has a measure.
internal fn all_exceed(samples: [List<Symptom>], bar: F64) -> Bool {
  Kind.all.any(kind => samples.all(symptoms => {
    symptoms.any(each => each.excess > bar and (each.kind == kind or each == failure))
  }))
}
