// Lays people out on a ring round the origin, and their ties as chords across it.
import ./rules/directory { PersonId }
import ./rules/review { Review }
import ./rules/takeovers { owner_on }
import ./rules/ties { Kind }

pub const radius = 150.0

// The angle is clockwise from three o'clock, and runs from -90 at the top to 270.
pub data Spot { key id: PersonId, degrees: F64, x: F64, y: F64 }

pub data Chord { from: Spot, to: Spot, kind: Kind }

pub fn Chord.touches(self, id: PersonId) -> Bool { @from.id == id or @to.id == id }

// Colleagues are placed side by side, which keeps their chords out of the middle.
pub fn spots(review: Review) -> List<Spot> {
  people = review.directory.people.keys().map(id => (present_group(review, id), id)).sorted()
  List.filled_by(people.size, at => {
    degrees = 360.0 * (F64(at) + 0.5) / F64(people.size) - 90.0
    angle = degrees.to_radians()
    Spot { id: people[at].1, degrees, x: radius * angle.cos(), y: radius * angle.sin() }
  })
}

fn present_group(review: Review, id: PersonId) -> Text {
  job = review.directory.jobs.first_where(
    it => it.person == id and it.period.includes(review.days.first)
  ) else return ""
  owner_on(review.directory.takeovers, job.employer, review.days.first)
}

// A pair has one chord for each kind of tie that still counts between them.
pub fn chords(review: Review, placed: [Spot]) -> List<Chord> {
  var found = List<Chord>()
  for from in placed {
    for to in placed {
      if from.id > to.id or not review.tied.has((from.id, to.id)) { continue }
      ties = review.ties_between(from.id, to.id)
      kinds = Kind.all.filter(kind => ties.any(tie => tie.kind() == kind))
      found.append(kinds.map(kind => Chord { from, to, kind }))
    }
  }

  found
}

// The point that a chord bends toward. It differs by kind, so that two ties don't hide each other.
pub fn Chord.bend(self) -> (F64, F64) {
  sideways = 0.06 * F64(Int(@kind))
  pull = 0.36 - sideways
  x = (@from.x + @to.x) * pull + (@to.y - @from.y) * sideways
  y = (@from.y + @to.y) * pull - (@to.x - @from.x) * sideways
  (x, y)
}
