// One lump of ice, which is the whole comet or a fragment of it.
import ./space { Motion, Planet, Ring, Vector }

pub type Mass = Int where 1 <= it <= 1000

// A body that has split or crashed stays where that happened, and keeps its prizes and its trail.
pub type Fate = flying | split | crashed

// The radius of a body of mass 1.
const grain_radius = 0.05

// The least distance between two points of a trail.
const trail_spacing = 1.0

// How many points there are in the tail behind a flying body.
const tail_length = 10

pub type Body {
  // The pieces that it descends from, as in B2a. This is empty for the whole comet.
  lineage: Text,
  // Goes up by 1 for each split that left it on the far side, and down for the near side. Bodies
  // that have the same lag follow similar orbits.
  pub readonly lag: Int = 0,
  pub readonly mass: Mass,
  pub readonly motion: Motion,
  pub readonly fate: Fate = :flying,
  // The rings that it has scored at, by their positions in the tour's list.
  pub readonly scored: List<Size> = [],
  // Where it has been, from where it began up to a little short of where it is.
  pub readonly trail: List<Vector>,
  // The last points before the split that made it, which fill out its tail while its trail is
  // short.
  lead_in: List<Vector> = [],
}
  // No body scores twice at one ring.
  claim every ring in @scored { @scored.count(each => each == ring) == 1 }

pub fn Body.comet(mass: Mass, motion: Motion) -> Body {
  Body { lineage: "", mass, motion, trail: [motion.position] }
}

pub fn Body.is_whole(self) -> Bool { @lineage.is_empty() }

pub fn Body.name(self) -> Str {
  if @is_whole() { "Comet" } else { @lineage }
}

// Returns whether this is that body, or a fragment of it.
pub fn Body.comes_from(self, ancestor: Body) -> Bool { @lineage.starts_with(ancestor.lineage) }

pub fn Body.is_flying(self) -> Bool { @fate is :flying }

// Returns its whole trail, up to where it is.
pub fn Body.path(self) -> List<Vector> { @trail + [@motion.position] }

// Returns the way that its ice has lately come, up to where it is.
pub fn Body.tail(self) -> List<Vector> { @recent_points() + [@motion.position] }

fn Body.recent_points(self) -> List<Vector> {
  own = @trail.last_items(tail_length)
  @lead_in.last_items(tail_length - own.size) + own
}

fn radius(mass: Mass) -> F64 { grain_radius * F64(mass).cbrt() }

// Returns the largest tide that a body withstands. Smaller ones have fewer cracks, and one of mass
// 1 has no parts to split into.
pub fn strength(mass: Mass) -> Int? {
  claim (result is none) == (mass == 1)

  if mass == 1 { none } else { 75 + 360 / mass }
}

pub fn Body.tide(self, planets: [Planet]) -> Int {
  space.tide(planets, @motion.position, radius(@mass))
}

pub fn Body.must_split(self, planets: [Planet]) -> Bool {
  // A tide that only equals the strength isn't enough.
  claim match strength(@mass) {
    some(limit) => result == (@fate is :flying and @tide(planets) > limit)
    none => not result
  }

  @is_flying() and strength(@mass) is some(limit) and @tide(planets) > limit
}

// Says that this is the body `before` one tick later, if it set out with the motion `start`. It may
// have split since it arrived.
pub spec fn Body.has_flown(
  self,
  before: Body,
  start: Motion,
  planets: [Planet],
  rings: [Ring],
) -> Bool {
  end = @motion.position
  @lineage == before.lineage
    and @mass == before.mass
    and identical(@motion, start.after_tick(planets))
    and (@fate is :crashed) == planets.any(planet => planet.contains(end))
    and before.scored.is_prefix_of(@scored)
    and every index, ring in rings {
      @scored.has(index) == (before.scored.has(index) or ring.is_crossed(start.position, end))
    }
}

// Says that this is the body `before`, and that nothing has happened to it but perhaps a split.
pub spec fn Body.is_same_or_split(self, before: Body) -> Bool {
  identical(self, before)
    or (before.fate is :flying and identical(self, Body { ..before, fate: :split }))
}

// Says that this is the body `before`, with every prize that it had then.
pub spec fn Body.keeps_prizes_of(self, before: Body) -> Bool {
  @lineage == before.lineage and before.scored.is_prefix_of(@scored)
}

// Moves on by one tick, and scores at each ring on the way.
pub fn Body.fly(edit self, planets: [Planet], rings: [Ring]) {
  proved require @is_flying()
  claim @has_flown(old self, old @motion, planets, rings) and @fate is not :split

  start = @motion.position
  @motion = @motion.after_tick(planets)
  end = @motion.position

  for index, ring in rings {
    if ring.is_crossed(start, end) { @scored.push_unique(index) }
  }

  if @trail.last() is some(last) and (end - last).length() >= trail_spacing { @trail.push(end) }
  if planets.any(planet => planet.contains(end)) { @fate = :crashed }
}

// Says that this is the body `before`, with nothing changed but its motion.
pub spec fn Body.is_pushed(self, before: Body, motion: Motion) -> Bool {
  identical(self, Body { ..before, motion })
}

pub fn Body.push(edit self, change: Vector) { @motion.velocity += change }

// Divides a mass into three nearly equal parts, or two if that's all there is.
fn share_out(mass: Mass) -> List<Mass> {
  require mass >= 2
  claim result.sum() == mass and 2 <= result.size <= 3

  outer = (mass + 1) / 3
  if mass == 2 { [1, 1] } else { [outer, mass - 2 * outer, outer] }
}

// Fragments are named as astronomers do it: A, then A1, then A1a.
fn piece_lineage(parent: Str, index: Size) -> Text {
  marks = if parent.is_empty() { "ABC" } else if parent.size % 2 == 1 { "123" } else { "abc" }
  "{parent}{Char(marks[index])}"
}

// Breaks the body into a line of pieces that points at the planet, and returns them, the nearest
// first. They all keep its velocity, so it's only their distances that draw them apart.
pub fn Body.split(edit self, planets: [Planet]) -> List<Body> {
  proved require @must_split(planets)
  claim result.sum(piece => piece.mass) == @mass and result.size >= 2
  claim @fate is :split and @is_same_or_split(old self)
  claim every piece in result { piece.is_flying() and piece.scored.is_empty() }

  @fate = :split
  masses = share_out(@mass)
  reach = space.stretch_axis(planets, @motion.position) * radius(@mass)
  var pieces = List<Body>()
  for index, mass in masses {
    // This runs from -1 at the near side to 1 at the far side.
    side = 2 * index / (masses.size - 1) - 1
    motion = Motion { ..@motion, position: @motion.position - reach * F64(side) }
    lineage = piece_lineage(@lineage, index)
    trail: List<Vector> = [motion.position]
    pieces.push(Body { lineage, lag: @lag + side, mass, motion, trail, lead_in: @recent_points() })
  }

  pieces
}

pub spec fn Body.has_scored(self, ring: Int) -> Bool {
  any index in @scored { index == ring }
}

// Goes by the rings and not by the body's own list, so it can't count a prize twice.
pub spec fn Body.points(self, rings: [Ring]) -> Int {
  range_list(0, rings.size)
    .sum(index => if @has_scored(index) { prize_at(rings, index) } else { 0 })
}

pub spec fn prize_at(rings: [Ring], index: Int) -> Int { rings.get(index)?.prize else 0 }

pub fn Body.score(self, rings: [Ring]) -> Int {
  claim result == @points(rings)

  proof adds_up_by_rings(@scored, rings)
  @scored.sum(index => rings[index].prize)
}

proof fn adds_up_by_rings(scored: [Size], rings: [Ring]) {
  require every ring in scored { scored.count(each => each == ring) == 1 }
  claim scored.sum(index => prize_at(rings, index))
    == range_list(0, rings.size)
      .sum(index => if scored.has(index) { prize_at(rings, index) } else { 0 })

  last = scored.last() else return
  earlier = scored[..scored.size - 1]
  adds_up_by_rings(earlier, rings)
  if last < rings.size {
    sum_differs_at(
      range_list(0, rings.size),
      last,
      index => if scored.has(index) { prize_at(rings, index) } else { 0 },
      index => if earlier.has(index) { prize_at(rings, index) } else { 0 },
    )
  }
}
