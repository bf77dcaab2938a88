// The whole directory as a ring. A panel is a triangle with no tie along any of its sides.
import ../desk
import ../reasons
import ../ring { Chord, Spot }
import ../rules/changes { with_picks }
import ../rules/directory { PersonId }
import ../rules/review { Standing }
import ../rules/ties { Kind }
import ../spotlight

const longest_label = 10

live spots = ring.spots(desk.before_picks)
live chords = ring.chords(desk.before_picks, @spots)

// Those who would stop being offered if the person under the pointer were picked.
live would_go: List<PersonId> = if spotlight.pointed_at is some(id)
    and desk.sitting.standing(id) == :offered {
  after = with_picks(desk.review, [id])
  desk.everyone.filter(it => it != id and desk.review.is_offered(it) and not after.is_offered(it))
} else {
  []
}

table look(standing: Standing) -> Literal {
  :seated            => "seated"
  :offered           => "offered"
  :excluded(:author) => "author"
  :excluded(:tied_to_author) or :excluded(:tied_to_reviewer) => "conflicted"
  else               => "out"
}

pub view TieMap() {
  <figure>
    <svg
      viewBox="-222 -218 444 436"
      role="img"
      aria-label="A map of the ties that count"
      class.crowded={@spots.size > 45}
    >
      <Triangle corners={@spots.filter(spot => desk.sitting.seated().has(spot.id))}/>
      for chord in @chords key (chord.from.id, chord.to.id, chord.kind) { <Line chord={chord}/> }
      for spot in @spots { <Dot spot={spot}/> }
    </svg>
    <figcaption>
      if spotlight.pointed_at is some(id) { <Forecast id={id}/> } else { <Legend/> }
    </figcaption>
  </figure>
}

view Triangle(corners: List<Spot>) {
  [a, b, ..] = corners else return
  c = corners[corners.size - 1]

  <polygon class="triangle" points="{a.x},{a.y} {b.x},{b.y} {c.x},{c.y}"/>
}

view Line(chord: Chord) {
  (x, y) = chord.bend()
  matters = if spotlight.pointed_at is some(id) {
    chord.touches(id)
  } else {
    (desk.review.brief.authors + desk.sitting.seated()).any(it => chord.touches(it))
  }

  <path
    class="chord tie-{chord.kind.name}"
    class.matters={matters}
    d="M {chord.from.x} {chord.from.y} Q {x} {y} {chord.to.x} {chord.to.y}"
  />
}

view Dot(spot: Spot) {
  is_on_left = spot.degrees > 90.0
  reach = ring.radius + 15.0

  // The click is only a shortcut, since every name is also a button in the lists.
  <g
    role="presentation"
    class="dot {look(desk.sitting.standing(spot.id))}"
    class.pointed={spotlight.pointed_at == spot.id}
    class.going={@would_go.has(spot.id)}
    on.click={spotlight.open(spot.id)}
    on.pointerenter={spotlight.point_at(spot.id)}
    on.pointerleave={spotlight.point_at(none)}
  >
    <circle cx={spot.x} cy={spot.y} r="8"/>
    <text
      x={if is_on_left { -reach } else { reach }}
      text-anchor={if is_on_left { "end" } else { "start" }}
      transform="rotate({if is_on_left { spot.degrees - 180.0 } else { spot.degrees }})"
    >
      {desk.directory.name(spot.id).cut(' ').0.first_bytes(longest_label)}
    </text>
  </g>
}

view Forecast(id: PersonId) {
  <p class="forecast">
    <b>"{desk.directory.name(id)}. "</b>
    {reasons.verdict_in(desk.sitting, id)}
    if not @would_go.is_empty() { " This pick would rule out {@would_go.size} more." }
  </p>
}

view Legend() {
  <p class="legend">
    <span class="key author">"Author"</span>
    <span class="key conflicted">"In conflict"</span>
    <span class="key offered">"On offer"</span>
    <span class="key seated">"Picked"</span>
    <span class="key out">"Otherwise out"</span>
  </p>
  <p class="legend">
    for kind in Kind.all { <span class="stroke tie-{kind.name}">{kind.label}</span> }
  </p>
}
