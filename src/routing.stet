// Lays the wires for all of a page's arrows.
//
// Arrows that share a caller, or that share a callee, are laid as one bundle, whose wires may
// branch. A bundle never has both several callers and several callees, so its branches can't
// suggest a call that isn't there.
import ./board { Board, Route, Shape }
import ./geometry { Point, Rect }
import ./plan { Arrow }

// Which end of a wire is on another wire of its bundle, and not on a box.
pub type Junction = neither | at_start | at_end

// The corners run from the caller's end to the callee's.
pub data Wire { corners: List<Point>, junction: Junction }

pub data Bundle { root: Size, is_root_caller: Bool, leaves: List<Size>, wires: List<Wire> = [] }

pub data Wiring { bundles: List<Bundle>, tangle: Int }

const retries = 6
const tangle_per_crossing = 15  // in steps of wire

// Takes the largest bundle that's left, again and again.
fn bundle_up(arrows: [Arrow]) -> List<Bundle> {
  var bundles = arrows
    .filter(arrow => arrow.from == arrow.to)
    .map(arrow => Bundle { root: arrow.from, is_root_caller: true, leaves: [arrow.to] })
  var rest = arrows.filter(arrow => arrow.from != arrow.to)
  loop {
    var leaves_of = Map<(Size, Bool), List<Size>>()
    for arrow in rest {
      leaves_of.get_or_insert((arrow.to, false), []).push(arrow.from)
    }

    for arrow in rest {
      leaves_of.get_or_insert((arrow.from, true), []).push(arrow.to)
    }

    largest = leaves_of.entry_list().max_by(entry => entry.value.size) else return bundles
    (root, is_root_caller) = largest.key
    bundles.push(Bundle { root, is_root_caller, leaves: largest.value })
    rest.retain(arrow => root != if is_root_caller { arrow.from } else { arrow.to })
  }
}

fn corners_of(points: [Point]) -> List<Point> {
  var corners: List<Point> = [points[0]]
  for at in 1..points.size - 1 {
    (before, after) = (points[at - 1], points[at + 1])
    if before.x != after.x and before.y != after.y { corners.push(points[at]) }
  }

  corners + [points[points.size - 1]]
}

fn Bundle.wire(self, route: Route) -> Wire {
  corners = corners_of(route.points)
  if @is_root_caller {
    Wire { corners, junction: if route.is_branch { :at_start } else { :neither } }
  } else {
    Wire { corners: corners.reversed(), junction: if route.is_branch { :at_end } else { :neither } }
  }
}

// Returns false if some leaf can't be reached.
fn Bundle.lay(edit self, edit board: Board, id: Size, shapes: [Shape]) -> Bool {
  root_center = shapes[@root].body.center()
  var trunk = List<Point>()
  @wires = []
  for leaf in @leaves.sorted_by(leaf => shapes[leaf].body.center().distance(root_center)) {
    var from = shapes[@root].ports(), to = shapes[leaf].ports()
    if leaf == @root {
      // A service that calls itself gets a loop around one corner.
      from.retain(port => port.side is :right)
      to.retain(port => port.side is :top)
    }

    route = board.connect(id, from, trunk, to) else return false
    trunk.extend(route.points)
    @wires.push(@wire(route))
  }

  true
}

// Lays the bundles in order, and then each once more, now that it can see all the others. Returns
// the position of a bundle that couldn't be laid.
fn lay_all(edit bundles: [Bundle], edit board: Board, shapes: [Shape]) -> Size? {
  for _ in 0..2 {
    for id in 0..bundles.size {
      board.lift(id)
      if not bundles[id].lay(edit board, id, shapes) { return id }
    }
  }

  none
}

pub fn Wire.length(self) -> Int {
  var length = 0
  for at in 1..@corners.size { length += @corners[at - 1].distance(@corners[at]) }
  length
}

// The arrows' ends are positions in `shapes`. Returns none if they don't all fit.
pub fn route(area: Rect, shapes: [Shape], arrows: [Arrow]) -> Wiring? {
  // Short wires go first, since a detour shows most on them.
  var bundles = bundle_up(arrows).sorted_by(bundle => {
    center = shapes[bundle.root].body.center()
    bundle.leaves.sum(leaf => shapes[leaf].body.center().distance(center))
  })

  for _ in 0..retries {
    var board = Board.new(area, shapes)
    stuck = lay_all(edit bundles, edit board, shapes) else {
      length = bundles.sum(bundle => bundle.wires.sum(wire => wire.length()))
      return Wiring { bundles, tangle: length + tangle_per_crossing * board.crossing_count() }
    }

    first = bundles.remove(stuck)
    bundles.insert(0, first)
  }

  none
}
