import random
import ./plotter { Stroke }
import ./random_inputs
import ./ruler

const origin = Point { x: 0, y: 0 }

fn around_origin(from: (Int, Int), to: (Int, Int), is_clockwise: Bool = false) -> Arc {
  Arc {
    from: Point { x: from.0, y: from.1 },
    to: Point { x: to.0, y: to.1 },
    around: origin,
    is_clockwise,
  }
}

// Runs an arc's curves, and says what's wrong with their path, if anything is.
fn fault(arc: Arc) -> Text? {
  var whole = Stroke { start: arc.from }
  for setup in arc.wire() {
    pen = ruler.end_of(whole)
    if setup.panel.start != pen { return "{arc}: the pen jumps from {pen}" }
    if i32.of(pen.x) is none or i32.of(pen.y) is none { return "{arc}: no card can start at {pen}" }
    whole.steps.extend(curve.run(setup.panel, setup.network).stroke.steps)
  }

  ruler.arc_fault(whole, arc).map(why => "{arc}: {why}")
}

// The same arc, moved as far towards each corner of the 32-bit range as a deck could put it.
fn in_corners(arc: Arc) -> List<Arc> {
  places = [arc.from, arc.to, arc.around]
  (xs, ys) = (places.map(place => place.x).sorted(), places.map(place => place.y).sorted())

  var arcs = List<Arc>()
  for right in [-2_147_483_648 - xs[0], 2_147_483_647 - xs[2]] {
    for up in [-2_147_483_648 - ys[0], 2_147_483_647 - ys[2]] {
      moved = places.map(place => Point { x: place.x + right, y: place.y + up })
      arcs.push(Arc { ..arc, from: moved[0], to: moved[1], around: moved[2] })
    }
  }

  arcs
}

fn faults_anywhere(arc: Arc) -> List<Text> {
  (in_corners(arc) + [arc]).filter_map(each => fault(each))
}

test "an arc's two distances may differ by 3, and not by a hair more" {
  for (near, far) in [((100, 0), (0, 103)), ((1, 0), (4, 0)), ((999_997, 0), (600_000, 800_000))] {
    expect around_origin(near, far).flaw() is none and around_origin(far, near).flaw() is none
  }

  for (near, far) in [((100, 0), (1, 103)), ((1, 0), (4, 1)), ((999_990, 0), (999_993, 1))] {
    expect around_origin(near, far).flaw() is some(:uneven(_))
    expect around_origin(far, near).flaw() is some(:uneven(_))
  }

  // These differ by 3 less a millionth of a millionth or so.
  expect around_origin((999_990, 1), (999_993, 1)).flaw() is none
}

// Read as a person would, a refusal either shows more than 3 between its distances, or says why
// not.
fn is_plain(refusal: Str) -> Bool {
  [start, end] = refusal.words().filter(word => word.has('.')).filter_map(word => word.to_float())
    else return false

  shows_excess = (start - end).abs() > 3.005
  refusal.ends_with(if shows_excess { "at most 3" } else { "they differ by a little more" })
}

test "no refusal of an uneven arc contradicts itself, whichever end is further" {
  x = each(1..=130) + each(0, 999_800)
  for near_y in 0..20 {
    for far_y in 0..20 {
      near = (x, near_y)
      far = (x + 3, far_y)
      for arc in [around_origin(near, far), around_origin(far, near)] {
        if arc.flaw() is some(reason) { expect is_plain(reason.message()) }
      }
    }
  }

  // This shows 61.40 and 64.40, which floating point puts a little more than 3 apart.
  expect is_plain(around_origin((49, 37), (52, 38)).flaw()?.message() else "accepted")
}

test "only an arc's start has to be within a million steps, and neither end may be on the centre" {
  expect around_origin((600_000, 800_000), (1_000_003, 0)).flaw() is none
  expect around_origin((1_000_000, 1), (1_000_000, 0)).flaw() == :too_large
  expect around_origin((0, 0), (1, 0)).flaw() == :on_centre
  expect around_origin((1, 0), (0, 0)).flaw() == :on_centre
}

test "every small arc is true, wherever it is" {
  from = (each(-4..=4), each(-4..=4))
  for x in -9..=9 {
    for y in -9..=9 {
      arc = around_origin(from, (x, y), is_clockwise: from.0 < 0)
      if arc.flaw() is none { expect faults_anywhere(arc) == [] }
    }
  }
}

test "any arc is true, wherever it is" (seed: u32) {
  var rng = random.new(seed)
  for reach in [10, 50, 300] {
    expect faults_anywhere(random_inputs.any_arc(edit rng, Point { x: 70, y: -9 }, reach)) == []
  }
}

test "a sliver of the largest circle isn't taken for a full turn" {
  expect fault(around_origin((999_999, 1), (999_998, 1))) == none
  expect fault(around_origin((707_106, 707_105), (707_107, 707_106))) == none
}

test "a half turn that needs a smaller circle isn't taken for a sliver" {
  expect faults_anywhere(around_origin((-36, 2), (34, -1))) == []
}

test "arcs of the largest circle are true, with their ends 3 steps apart in distance" {
  expect faults_anywhere(around_origin((999_995, -3162), (each(999_997, 1_000_002), 0))) == []
}

test "the ruler faults an arc that goes the wrong way, cuts across or skips its turn" {
  half = around_origin((20, 0), (-20, 0))
  setup = half.wire()[0]
  stroke = curve.run(setup.panel, setup.network).stroke
  expect ruler.arc_fault(stroke, half) is none
  expect ruler.arc_fault(stroke, Arc { ..half, is_clockwise: true }) is not none
  expect ruler.arc_fault(stroke, Arc { ..half, around: Point { x: 0, y: 3 } }) is not none
  expect ruler.arc_fault(Stroke { start: half.from }, Arc { ..half, to: half.from }) is not none
}
