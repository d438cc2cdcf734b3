// A slow, plain model of a run, worked out from the words of `rules` and NOTES.md. It shares the
// courses and some types with the game, but none of its numbers or helpers. Keep it that way, so
// that one slip can't change both. Times are in milliseconds, and lengths in tenths of a square.
import ./collie { Cue, Pull, Speed, View }
import ./course { Kind }
import ./field { Field, Obstacle }
import ./grid { Cell }
import ./help
import ./plan { Plan }
import ./run { Spill }

pub data Lure { obstacle: Obstacle, turn: Int, distance: Int, pull: Pull, total: Int }

pub data Leg {
  committed_at: Int,
  called_at: Int?,
  heard: Cue?,
  handler: Cell,
  view: View,
  // The speed at which the collie weighs the obstacles, once it has heard any cue.
  speed: Speed,
  right: Lure,
  rival: Lure,
  is_wrong: Bool,
  spill: Spill?,
  cleared_at: Int,
}

// Clockwise from north.
const compass: List<(Int, Int)> = [
  (0, -1),
  (1, -1),
  (1, 0),
  (1, 1),
  (0, 1),
  (-1, 1),
  (-1, 0),
  (-1, -1),
]

// The nearest point of the compass.
fn bearing(from: Cell, to: Cell) -> Int {
  eighths = F64(to.x - from.x).atan2(F64(from.y - to.y)) / F64(45).to_radians()
  eighths.round().to_int_clamped(-4, 4).floor_mod(8)
}

// In eighths of a circle, with left below zero. Straight behind is on neither side, and is 4.
fn turn_between(heading: Int, wanted: Int) -> Int {
  clockwise = (wanted - heading).floor_mod(8)
  if clockwise > 4 { clockwise - 8 } else { clockwise }
}

fn kings_moves(a: Cell, b: Cell) -> Int { max((a.x - b.x).abs(), (a.y - b.y).abs()) }

// For each square, its neighbors that can be reached without cutting a corner, and how far they
// are.
type Lawn { covered: Set<Cell>, steps: Map<Cell, List<(Cell, Int)>> }

fn lawn_of(field: Field) -> Lawn {
  covered = Set.of(field.hedges + field.obstacles.map(obstacle => obstacle.cell))
  var steps = Map<Cell, List<(Cell, Int)>>()
  for x in 0..21 {
    for y in 0..11 {
      steps[Cell { x, y }] = compass.filter_map(((dx, dy)) => {
        if not (0 <= x + dx < 21 and 0 <= y + dy < 11) { return none }
        next = Cell { x: x + dx, y: y + dy }
        if dx == 0 or dy == 0 { return (next, 10) }
        corners = [Cell { x: next.x, y }, Cell { x, y: next.y }]
        if corners.any(corner => covered.has(corner)) { none } else { (next, 14) }
      })
    }
  }

  Lawn { covered, steps }
}

// Dijkstra's search. A way may begin or end on a covered square, but can't go through one.
fn Lawn.lengths_from(self, origin: Cell) -> Map<Cell, Int> {
  var lengths = Map<Cell, Int>(), pending = Heap<(Int, Cell)>()
  pending.push((0, origin), (a, b) => a.0 < b.0)
  while pending.pop((a, b) => a.0 < b.0) is some((length, cell)) {
    if lengths.has(cell) { continue }
    lengths[cell] = length
    if cell != origin and @covered.has(cell) { continue }
    for (next, step) in @steps[cell] {
      if not lengths.has(next) { pending.push((length + step, next), (a, b) => a.0 < b.0) }
    }
  }

  lengths
}

// Adds each square of the way to the spot, with the time that the handler gets to it.
fn Lawn.walk(self, edit trail: List<(Cell, Int)>, spot: Cell, leaving_at: Int) {
  left = @lengths_from(spot)
  var here = trail[trail.size - 1].0, time = max(trail[trail.size - 1].1, leaving_at)
  while here != spot {
    (next, step) = @steps[here]
        .filter(
          ((cell, length)) => not @covered.has(cell) and left.get(cell) == left[here] - length
        )
        .min_by(((cell, _)) => (cell.x - spot.x).pow(2) + (cell.y - spot.y).pow(2))
      else panic("there's a way")
    here = next
    time += 40 * step
    trail.push((here, time))
  }
}

fn view_of(field: Field, dog: Cell, heading: Int, handler: Cell, heard: Cue?) -> View {
  if dog == handler { return :in_view }
  squares = kings_moves(dog, handler)
  for i in 1..squares {
    x = F64(dog.x) + F64((handler.x - dog.x) * i) / F64(squares)
    y = F64(dog.y) + F64((handler.y - dog.y) * i) / F64(squares)
    if field.hedges.any(hedge => F64(hedge.x) == x.round() and F64(hedge.y) == y.round()) {
      return :behind_hedge
    }
  }

  is_behind = turn_between(heading, bearing(dog, handler)).abs() > 2
  if is_behind and heard != :here { :behind_collie } else { :in_view }
}

fn by_speed(speed: Speed, trot: Int, run: Int, sprint: Int) -> Int {
  match speed {
    :trot => trot
    :run => run
    :sprint => sprint
  }
}

fn by_kind(kind: Kind, tunnel: Int, jump: Int, poles: Int) -> Int {
  match kind {
    :tunnel => tunnel
    :jump => jump
    :poles => poles
  }
}

// `handler` is none if the collie can't see them.
fn lure_of(
  obstacle: Obstacle,
  turn: Int,
  distance: Int,
  speed: Speed,
  handler: Cell?,
  heard: Cue?,
) -> Lure {
  appeal = by_kind(obstacle.kind, tunnel: 10, jump: 5, poles: 0)
  nearness = 40 - 3 * distance / 10
  straight = by_speed(speed, trot: 10, run: 16, sprint: 24)
  line = straight - straight / 2 * turn.abs()

  var company = handler.map(cell => max(50 - 10 * kings_moves(cell, obstacle.cell), 0)) else 0
  if heard == :here { company *= 2 }

  var cue = 0
  if (heard == :left and turn < 0) or (heard == :right and 0 < turn < 4) { cue = 30 }
  if heard == :go and turn == 0 { cue = 15 }

  pull = Pull { appeal, nearness, line, handler: company, cue }
  Lure { obstacle, turn, distance, pull, total: appeal + nearness + line + company + cue }
}

fn beats(a: Lure, b: Lure) -> Bool {
  if a.total != b.total { return a.total > b.total }
  if a.distance != b.distance { return a.distance < b.distance }
  (here, there) = (a.obstacle.cell, b.obstacle.cell)
  match (a.obstacle.role, b.obstacle.role) {
    (:numbered(ours), :numbered(theirs)) => ours < theirs
    (:numbered(_), :decoy(_)) => true
    (:decoy(_), :numbered(_)) => false
    (:decoy(_), :decoy(_)) => here.y < there.y or (here.y == there.y and here.x < there.x)
  }
}

fn strongest(lures: [Lure]) -> Lure {
  var best = lures[0]
  for lure in lures {
    if beats(lure, best) { best = lure }
  }

  best
}

fn speed_into(turn: Int, speed: Speed, heard: Cue?) -> Speed {
  if heard == :go { return :sprint }
  if heard == :steady or turn.abs() > 2 { return :trot }
  if turn.abs() == 2 { speed } else if speed == :trot { :run } else { :sprint }
}

fn time_for(lure: Lure, turn: Int, speed: Speed) -> Int {
  by_speed(speed, trot: 40, run: 30, sprint: 20) * lure.distance
    + 100 * turn.abs()
    + by_kind(lure.obstacle.kind, tunnel: 900, jump: 300, poles: 2000)
}

pub fn work_out(field: Field, plan: Plan) -> List<Leg> {
  lawn = lawn_of(field)
  start = field.course.start()
  var spots = if plan.spots.is_empty() { [start] } else { copy plan.spots }
  while spots.size < 6 { spots.push(spots[spots.size - 1]) }

  var dog = start, heading = Int(field.course.heading), speed = Speed.trot, now = 0
  var trail: List<(Cell, Int)> = [(spots[0], 0)], legs = List<Leg>()
  for number in 1..=6 {
    committed_at = now + by_speed(speed, trot: 800, run: 500, sprint: 300)
    card = plan.cards.first_where(each => each.leg == number)
    called_at = card.map(_ => max(trail[trail.size - 1].1, now))
    heard = if called_at is some(at) and at <= committed_at { card?.cue } else { none }
    if heard == :go { speed = :sprint }
    if heard == :steady { speed = :trot }

    handler = trail.filter(step => step.1 <= committed_at).reversed()[0].0
    view = view_of(field, dog, heading, handler, heard)
    lengths = lawn.lengths_from(dog)
    var lures = List<Lure>()
    for obstacle in field.obstacles {
      if obstacle.cell == dog or not lengths.has(obstacle.cell) { continue }
      turn = turn_between(heading, bearing(dog, obstacle.cell))
      seen: Cell? = if view == :in_view { handler } else { none }
      lures.push(lure_of(obstacle, turn, lengths[obstacle.cell], speed, seen, heard))
    }

    right = lures.filter(lure => lure.obstacle.role == :numbered(number))[0]
    rival = strongest(lures.filter(lure => lure != right))
    is_wrong = strongest(lures) != right
    weighed_at = speed

    var spill: Spill? = none
    if is_wrong {
      out = time_for(rival, rival.turn, speed_into(rival.turn, speed, heard))
      speed = :run
      now = committed_at + out + 30 * rival.distance + time_for(right, 0, speed)
    } else {
      speed = speed_into(right.turn, speed, heard)
      drift = 80 * max(10 - (right.total - rival.total), 0)
      now = committed_at + time_for(right, right.turn, speed) + drift
      if speed == :sprint and right.obstacle.kind == :poles { spill = :missed_entry }
      if speed == :sprint and right.obstacle.kind == :jump and right.turn.abs() >= 2 {
        spill = :knocked_bar
      }
    }

    legs.push(Leg {
      committed_at,
      called_at,
      heard,
      handler,
      view,
      speed: weighed_at,
      right,
      rival,
      is_wrong,
      spill,
      cleared_at: now,
    })

    if right.obstacle.kind == :poles { speed = :trot }
    heading = bearing(dog, right.obstacle.cell)
    dog = right.obstacle.cell
    if number < 6 { lawn.walk(edit trail, spots[number], committed_at) }
  }

  legs
}

pub fn faults_of(legs: [Leg]) -> Int {
  5 * legs.count(leg => leg.is_wrong or leg.spill is not none)
}

test "the rules that players read give the numbers that this model uses" {
  rules = help.rules.words().list().join(" ")
  expect rules.contains(
    each(
      "it looks for 800ms at a trot, 500ms at a run or 300ms at a sprint.",
      "appeal tunnel 10, jump 5, poles 0 nearness 40, less 3 for each square",
      "if it's straight ahead, 10 at a trot, 16 at a run or 24 at a sprint",
      "handler 50, less 10 for each square",
      "A wrong turn is 5 faults",
      "wins by less than 10 loses",
      "Each is 5 faults.",
      "left, right +30 for everything on that side",
      "it sprints, with +15 for what's straight ahead",
      "seconds plus faults, less 2 each time",
    )
  )
}
