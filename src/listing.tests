// What `list` and `wire` print.
import random
import server/scenarios { CommandResult, run_command, write_file }
import ./deck
import ./main { with_decks }
import ./plain_reader { Card }
import ./random_inputs

test "list decodes the words, even of a deck that would overflow" with scenarios {
  with_decks(() => {
    input = """
      curve c x=8A y=80 at=-1,2 sweeps=9 closed
      0A 17 FF 7F 81 FFFFFF
      01 01 00 80 00 000001
      curve dot x=00 y=7F sweeps=1
      """
    stdout = """
      c: 9 sweeps from (-1, 2), pen x -0A, y none, closed
        01  Y 1/2               dx none    dy none
        0A  Y -8388607/8388608  dx -clock  dy +clock -01
      dot: 1 sweep from (0, 0), pen x none, y +clock

      """
    expect run_command("list -", input: input) == CommandResult { stdout }
    expect run_command("list both").exit_code == 0
  })
}

test "list shows a motor's sources as it does a word's dy" with scenarios {
  with_decks(() => {
    input = """
      curve flank x=03+81 y=82 sweeps=400 closed
      01 08 7F 02 00 000064
      02 08 7F 81 00 000000
      03 08 7F 00 00 000064
      curve post x=00+80 y=00+FF at=5,5 sweeps=9
      """
    stdout = """
      flank: 400 sweeps from (0, 0), pen x +03 -01, y -02, closed
        01  Y 100/256           dx +clock  dy +02
        02  Y 0/256             dx +clock  dy -01
        03  Y 100/256           dx +clock  dy none
      post: 9 sweeps from (5, 5), pen x none, y -clock

      """
    expect run_command("list -", input: input) == CommandResult { stdout }
  })
}

test "wire prints a hand-wired curve in one spelling, without running it" with scenarios {
  with_decks(() => {
    input = """
      # two curves
      curve rim closed sweeps=6434 y=02 at=+800,0 x=01
      020a7f0100000320
      01 0a 7f 82 00 000000  # holds -y

      curve ramp x=0b y=ff sweeps=100
      0B 03 7F 7F 00 800002
      """
    stdout = """
      curve rim x=01 y=02 at=800,0 sweeps=6434 closed
      01 0A 7F 82 00 000000
      02 0A 7F 01 00 000320
      curve ramp x=0B y=FF at=0,0 sweeps=100
      0B 03 7F 7F 00 800002

      """
    expect run_command("wire -", input: input) == CommandResult { stdout }
  })
}

test "wire drops odd spacing, signs and zeros, but keeps the source 80" with scenarios {
  with_decks(() => {
    card = "curve\tz x=80 y=01+80\u{c}sweeps=007 at=-0,+5 # two"
    write_file("odd.dda", "\u{feff}# one\r{card}\r\n0104ff8000800000\n")
    stdout = "curve z x=80 y=01+80 at=0,5 sweeps=7\n01 04 FF 80 00 000000\n"
    expect run_command("wire odd.dda") == CommandResult { stdout }
  })
}

test "wire prints both of a motor's sources in order, even if one is none" with scenarios {
  with_decks(() => {
    input = """
      curve ramp y=0b+00 x=ff+0b sweeps=40
      0b 03 7f 00 00 000003
      outline base
      line to=-25,0
      """
    stdout = """
      curve ramp x=FF+0B y=0B+00 at=0,0 sweeps=40
      0B 03 7F 00 00 000003
      curve base-1 x=FF y=00 at=0,0 sweeps=25

      """
    expect run_command("wire -", input: input) == CommandResult { stdout }
  })
}

test "wire names an outline's curves for their pieces, and drops its closed" with scenarios {
  with_decks(() => {
    input = "outline hook closed\nline to=100,-37\narc to=60,-79 around=60,-37 cw\n"
    stdout = """
      curve hook-1 x=7F y=81 at=0,0 sweeps=100
      01 17 7F 00 00 2F5C29
      curve hook-2 x=01 y=82 at=100,-37 sweeps=1596
      01 0A 7F 82 00 000000
      02 0A 7F 01 00 000028
      curve hook-2 x=00 y=FF at=60,-77 sweeps=2

      """
    expect run_command("wire -", input: input) == CommandResult { stdout }
  })
}

test "a curve that's spelled out again says what it did" (seed: u32) {
  var rng = random.new(seed)
  written = random_inputs.any_deck(edit rng)
  for i, figure in deck.parse(written.text) {
    :curve(setup) = figure.shape else continue
    reading = plain_reader.read(spell(figure.heading, setup))
    expect reading.faults == [] and reading.cards == [Card { ..written.cards[i], line: 1 }]
  }
}
