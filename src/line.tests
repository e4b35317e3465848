import ./ruler

fn fault(across: Int, up: Int) -> Text? {
  from = Point { x: 70, y: -9 }
  to = Point { x: from.x + across, y: from.y + up }
  setup = Line { from, to }.wire()
  ruler.line_fault(curve.run(setup.panel, setup.network).stroke, from, to)
}

test "every short line is true" {
  for across in -30..=30 {
    for up in -30..=30 { expect fault(across, up) is none }
  }
}

test "the longest lines are true, at the slopes that are hardest to hold" {
  expect fault(1_000_000, each(1, -499_999, 999_999)) is none
}

test "any line is true" (across: i16, up: i16) { expect fault(across, up) is none }
