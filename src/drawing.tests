// What `draw` and `show` make of curves and outlines, on decks that were worked by hand.
import server/scenarios { CommandResult, run_command }
import ./main { with_decks }

// The whole file for some paths, on a sheet of this size whose view box is `view`.
fn svg_file(width: Str, height: Str, view: [Int; 4], paths: Str) -> Text {
  [left, top, across, down] = view
  """
    <svg xmlns="http://www.w3.org/2000/svg" width="{width}" height="{height}" viewBox="{left} {top} {across} {down}">
    <rect x="{left}" y="{top}" width="{across}" height="{down}" fill="white"/>
    <g fill="none" stroke="black" stroke-width="3" stroke-linecap="round" stroke-linejoin="round">
    {paths}
    </g>
    </svg>

    """
}

test "an outline is one stroke, among the curves in the deck's order" with scenarios {
  with_decks(() => {
    input = """
      curve base x=7F y=00 sweeps=120
      outline gable closed at=10,20
      line to=110,20
      line to=110,60
      line to=46,124
      line to=10,88
      line to=10,20
      curve post x=00 y=7F at=120,0 sweeps=30
      """
    stdout = svg_file("22.0mm", "22.4mm", [-50, -174, 220, 224], """
      <path d="M0,0 l0,0
      120,0"/>
      <path d="M10,-20 l0,0
      100,0 0,-40 -64,-64 -36,36 0,68"/>
      <path d="M120,0 l0,0
      0,-30"/>
      """)
    stderr = "-:2: gable: closes exactly, after 308 pen steps\n"
    expect run_command("draw -", input: input) == CommandResult { stdout, stderr }
  })
}

test "a motor takes a step for a pulse of either source" with scenarios {
  with_decks(() => {
    input = """
      curve lean x=01+02 y=00+FF at=10,20 sweeps=16 closed
      01 02 7F 00 00 000001  # pulses in sweeps 2, 6, 10 and 14
      02 03 7F 00 00 000001  # in sweeps 4 and 12
      """
    stdout = svg_file("10.6mm", "11.6mm", [-40, -70, 106, 116], """
      <path d="M10,-20 l0,0
      0,1 1,1 0,1 1,1 0,1 1,1 0,3 1,1 0,1 1,1 0,1 1,1 0,2"/>
      """)
    stderr = "-:1: lean: misses closing by 17.09 steps (x +6, y -16), after 16 pen steps\n"
    expect run_command("draw -", input: input) == CommandResult { stdout, stderr }
  })
}

test "the motors take their first steps together, and then any second one" with scenarios {
  with_decks(() => {
    stdout = svg_file("10.4mm", "10.2mm", [-50, -50, 104, 102], """
      <path d="M0,0 l0,0
      1,1 1,0 1,1 1,0"/>
      """)
    expect run_command("draw -", input: "curve lope x=7F+7F y=FF sweeps=2\n")
      == CommandResult { stdout }
  })
}

test "a motor stands still in a sweep where its sources cancel" with scenarios {
  with_decks(() => {
    input = """
      curve stairs x=7F+81 y=01 sweeps=8
      01 02 7F 00 00 000001
      """
    stdout = svg_file("10.6mm", "10.2mm", [-50, -52, 106, 102], """
      <path d="M0,0 l0,0
      1,0 0,-1 3,0 0,-1 2,0"/>
      """)
    expect run_command("draw -", input: input) == CommandResult { stdout }
  })
}

test "motors whose sources always cancel leave a dot" with scenarios {
  with_decks(() => {
    input = """
      curve still x=81+01 y=7F+FF at=3,4 sweeps=50 closed
      01 03 7F 00 00 000005
      """
    stdout = svg_file("10.0mm", "10.0mm", [-47, -54, 100, 100], `<path d="M3,-4 l0,0"/>`)
    stderr = "-:1: still: closes exactly, after 0 pen steps\n"
    expect run_command("draw -", input: input) == CommandResult { stdout, stderr }
  })
}

test "show sketches the drawing, unless the run overflows" with scenarios {
  with_decks(() => {
    expect run_command("show slope") == CommandResult { stdout: "⠔⠊⠁\n" }
    expect run_command("show both") == run_command("draw both")
  })
}

test "show sketches an outline and a curve together, and reports the miss" with scenarios {
  with_decks(() => {
    input = """
      outline gusset closed
      line to=11,0
      line to=11,11
      line to=0,0
      curve post x=00 y=FF at=16,4 sweeps=4
      """
    stdout = "    ⡠⢺\n  ⡠⠊ ⢸  ⡀\n⣠⣊⣀⣀⣀⣸  ⡇\n"
    stderr = "-:1: gusset: closes exactly, after 33 pen steps\n"
    expect run_command("show -", input: input) == CommandResult { stdout, stderr }
  })
}
