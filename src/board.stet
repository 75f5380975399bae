// The lattice that wires run on, with a point at every step, and the search for one wire's path.
//
// Each point has two tracks, across and down. A wire that runs straight through takes one, so that
// another may cross it there. A bend or a junction takes both, so wires never touch in any other
// way.
import graph
import ./geometry { Point, Rect, Side }

// A box, and for a tab the side that has its pointed tip.
pub data Shape { body: Rect, tip: Side? }

pub const tip_length = 2

// Where a wire may meet a shape. It leaves `edge` at a right angle, and can't bend or be crossed
// before `door`, which leaves room for an arrowhead.
pub data Port { edge: Point, side: Side, off_center: Int }

pub fn Port.door(self) -> Point { @edge.moved(@side, 2) }

pub fn Shape.ports(self) -> List<Port> {
  center = @body.center()
  var ports = List<Port>()
  for x in @body.left + 1..@body.right {
    off_center = (x - center.x).abs()
    ports.push(Port { edge: Point { x, y: @body.top }, side: :top, off_center })
    ports.push(Port { edge: Point { x, y: @body.bottom }, side: :bottom, off_center })
  }

  for y in @body.top + 1..@body.bottom {
    off_center = (y - center.y).abs()
    ports.push(Port { edge: Point { x: @body.left, y }, side: :left, off_center })
    ports.push(Port { edge: Point { x: @body.right, y }, side: :right, off_center })
  }

  ports.filter(port => port.side != @tip)
}

pub fn Shape.bounds(self) -> Rect {
  side = @tip else return @body
  Rect {
    left: @body.left + min(side.dx, 0) * tip_length,
    top: @body.top + min(side.dy, 0) * tip_length,
    right: @body.right + max(side.dx, 0) * tip_length,
    bottom: @body.bottom + max(side.dy, 0) * tip_length,
  }
}

type Use = free | blocked | bundle(Size)

// Track 2n runs across point n, and track 2n + 1 runs down it.
pub type Board { area: Rect, uses: List<Use>, search: graph.Search }

const step_cost = 2
const bend_cost = 9
const crossing_cost = 16
const crowding_cost = 1  // for each step right beside another wire
const off_center_cost = 3
const new_port_cost = 8  // A branch is preferred to one more wire from the same box.

// The edge of the area is blocked, so a search never has to ask whether it's leaving the board.
pub fn Board.new(area: Rect, shapes: [Shape]) -> Board {
  track_count = 2 * (area.width() + 1) * (area.height() + 1)
  var board = Board {
    area,
    uses: List.filled(track_count, Use.blocked),
    search: graph.Search.new(track_count + 1),
  }

  board.fill(area.grown(-1), :free)
  for shape in shapes { board.fill(shape.bounds().grown(1), :blocked) }
  board
}

fn Board.fill(edit self, rect: Rect, use: Use) {
  for y in max(rect.top, @area.top)..=min(rect.bottom, @area.bottom) {
    for x in max(rect.left, @area.left)..=min(rect.right, @area.right) {
      for side in [Side.right, Side.bottom] { @uses[@track(Point { x, y }, side)] = use }
    }
  }
}

// The track at `point` that leads toward `side`.
fn Board.track(self, point: Point, side: Side) -> Size {
  2 * ((point.y - @area.top) * (@area.width() + 1) + point.x - @area.left) + side.dy.abs()
}

fn Board.point(self, track: Size) -> Point {
  stride = @area.width() + 1
  Point { x: @area.left + track / 2 % stride, y: @area.top + track / 2 / stride }
}

// How far apart two tracks are in the list, when one continues the other.
fn Board.pitch(self, track: Size) -> Int {
  if track % 2 == 0 { 2 } else { 2 * (@area.width() + 1) }
}

// Returns none if the bundle can't use this track. It can't cross itself, since that would look
// like two bundles.
fn Board.entry_cost(self, track: Size, bundle: Size) -> Int? {
  if @uses[track] is not :free or @uses[track ^ 1] == :bundle(bundle) { return none }

  aside = @pitch(track ^ 1)
  neighbors = Int(@uses[track - aside] is :bundle(_)) + Int(@uses[track + aside] is :bundle(_))
  step_cost + Int(@uses[track ^ 1] is not :free) * crossing_cost + neighbors * crowding_cost
}

// The tracks at which a wire can start or end at these ports, and what each costs.
fn Board.open_ports(self, ports: [Port]) -> Map<Size, (Port, Int)> {
  var open = Map<Size, (Port, Int)>()
  for port in ports {
    if not @area.has(port.door()) { continue }

    track = @track(port.door(), port.side)
    if @uses[track] is :free { open[track] = (port, port.off_center * off_center_cost) }
  }

  open
}

// The points are one step apart, except at a port.
pub data Route { points: List<Point>, is_branch: Bool }

// Lays a wire to one of the ports in `to`. It starts at a port in `from`, or branches off at one of
// `trunk`'s points, which are those of the bundle's earlier wires.
pub fn Board.connect(edit self, bundle: Size, from: [Port], trunk: [Point], to: [Port]) -> Route? {
  entries = @open_ports(from)
  exits = @open_ports(to)
  var starts = List<(Size, Int)>(), branches = Set<Size>()
  for track, (_, cost) in entries {
    if @entry_cost(track, bundle) is some(more) {
      starts.push((track, cost + more + new_port_cost))
    }
  }

  for point in trunk {
    for side in [Side.right, Side.bottom] {
      track = @track(point, side)
      if @uses[track] is :free and branches.add(track) { starts.push((track, bend_cost)) }
    }
  }

  tracks = try @cheapest_path(bundle, starts, exits)
  for track in tracks { @uses[track] = :bundle(bundle) }

  is_branch = branches.has(tracks[0])
  var points = tracks.map(track => @point(track))
  points.dedup()
  if not is_branch { points.insert(0, entries[tracks[0]].0.edge) }
  points.push(exits[tracks[tracks.size - 1]].0.edge)
  Route { points, is_branch }
}

// An A* search over tracks. One more node, the goal, stands behind all of the exits.
fn Board.cheapest_path(
  edit self,
  bundle: Size,
  starts: [(Size, Int)],
  exits: Map<Size, (Port, Int)>,
) -> List<Size>? {
  goal = @uses.size
  target = try Rect.around(exits.keys().map(track => @point(track)))
  first_steps = starts.map(((track, cost)) => @step_to(track, cost, target))

  // allow(slow-guard): It's one more pass over the starts, which the search visits anyway.
  @search.start(first_steps)
  while @search.next() is some((track, _)) {
    if track == goal {
      path = try @search.paths.path(goal)
      return path.nodes[..path.nodes.size - 1].map(node => Size(node))
    }

    if exits.get(track) is some((_, cost)) {
      _ = @search.relax(graph.Step { to: goal, cost: u32(cost) })
    }

    if @uses[track ^ 1] is :free { _ = @search.relax(@step_to(track ^ 1, bend_cost, target)) }
    for next in [track - @pitch(track), track + @pitch(track)] {
      cost = @entry_cost(next, bundle) else continue
      _ = @search.relax(@step_to(next, cost, target))
    }
  }

  none
}

fn Board.step_to(self, track: Size, cost: Int, target: Rect) -> graph.Step {
  remaining = step_cost * target.distance(@point(track))
  graph.Step { to: track, cost: u32(cost), heuristic: u32(remaining) }
}

// Takes up all of a bundle's wires.
pub fn Board.lift(edit self, bundle: Size) {
  for edit use in @uses {
    if use == :bundle(bundle) { use = :free }
  }
}

pub fn Board.crossing_count(self) -> Int {
  @uses.chunks(2).list().count(pair => pair[0] is :bundle(a) and pair[1] is :bundle(b) and a != b)
}
