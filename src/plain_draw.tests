// Works out all that `draw` should print, by the plain reader, the plain machine and the ruler, and
// compares the real command with that.
import random
import server/scenarios { CommandResult, run_command }
import ./arc { Arc }
import ./main { with_decks }
import ./model { Usage, byte }
import ./plain_reader { Card }
import ./plotter { Point, Step, Stroke }
import ./random_inputs
import ./ruler
import ./svg

fn register(word: u64) -> Text {
  "its {byte(word, 1)}-bit register holds up to ±{2.pow(byte(word, 1)) - 1}"
}

fn name_of(word: u64) -> Text { "integrator {byte(word, 0).hex(2).upper_ascii()}" }

fn plain_warning(word: u64, usage: Usage) -> Text? {
  if not usage.has_pulsed { return "never emitted a pulse" }
  if byte(word, 3) % 0x80 == 0 and byte(word, 4) % 0x80 == 0 { return none }
  if 32 * usage.peak >= 31 * 2.pow(byte(word, 1)) { return "nearly overflowed" }
  unused = List.filled_by(byte(word, 1), bit => 2.pow(bit)).count(worth => worth > usage.peak)
  if unused >= 3 { "never used its top {unused} bits" } else { none }
}

fn plain_miss(steps: [(Int, Int)]) -> Text {
  (x, y) = (steps.sum(step => step.0), steps.sum(step => step.1))
  after = "after {steps.size} pen step{if steps.size == 1 { "" } else { "s" }}"
  if (x, y) == (0, 0) { return "closes exactly, {after}" }
  signed = [x, y].map(n => "{if n > 0 { "+" } else { "" }}{n}")
  "misses closing by {F64(x * x + y * y).sqrt().to_fixed(2)} steps (x {signed[0]}, y {signed[1]}), {after}"
}

fn point(place: (Int, Int)) -> Point { Point { x: place.0, y: place.1 } }

fn stroke_of(start: (Int, Int), steps: [(Int, Int)]) -> Stroke {
  Stroke { start: point(start), steps: steps.map(((x, y)) => Step { x: i8(x), y: i8(y) }) }
}

// Takes an outline's curves from the front of those that `wire` printed, runs them on the plain
// machine, and measures each piece. Returns the pen's steps.
fn plain_outline(card: Card, edit printed: List<Card>) -> List<(Int, Int)> {
  var steps = List<(Int, Int)>(), pen = card.at
  for i, piece in card.pieces {
    (from, first) = (pen, steps.size)
    while steps.size == first or pen != piece.to {
      part = printed.remove(0)
      expect part.name == "{card.name}-{i + 1}" and part.at == pen and not part.is_closed
      :drew(more) = model.run(part.words, part.x, part.y, part.sweeps) else panic("it overflowed")
      pen = (pen.0 + more.sum(step => step.0), pen.1 + more.sum(step => step.1))
      steps += more
    }

    stroke = stroke_of(from, steps[first..])
    if piece.around is some(centre) {
      arc = Arc {
        from: point(from),
        to: point(piece.to),
        around: point(centre),
        is_clockwise: piece.is_clockwise,
      }

      expect ruler.arc_fault(stroke, arc) == none
    } else {
      expect ruler.line_fault(stroke, point(from), point(piece.to)) == none
    }
  }

  steps
}

// What `draw -` should do, by the plain machine. It borrows only the SVG writer, which svg.tests
// checks by reading its files back. `printed` is the deck that `wire` makes of the cards.
fn plain_draw(cards: [Card], take printed: List<Card>) -> CommandResult {
  var stderr = "", strokes = List<Stroke>()
  for card in cards {
    place = "-:{card.line}: {card.name}"
    if not card.pieces.is_empty() {
      steps = plain_outline(card, edit printed)
      if card.is_closed { stderr.add("{place}: {plain_miss(steps)}\n") }
      strokes.push(stroke_of(card.at, steps))
      continue
    }

    expect Card { ..printed.remove(0), line: card.line } == card
    (outcome, usage) = model.run_with_usage(card.words, card.x, card.y, card.sweeps)
    match outcome {
      :overflowed(sweep, number, y) => {
        word = card.words.first_where(each => byte(each, 0) == number) else panic("no such word")
        stderr.add("{place}: {name_of(word)} overflowed on sweep {sweep}: ")
        return CommandResult {
          exit_code: 1,
          stderr: "{stderr}Y reached {y}, but {register(word)}\n",
        }
      }
      :drew(steps) => {
        for i, word in card.words {
          problem = plain_warning(word, usage[i]) else continue
          stderr.add("{place}: warning: {name_of(word)} {problem}: ")
          stderr.add("Y peaked at {usage[i].peak}, and {register(word)}\n")
        }

        if card.is_closed { stderr.add("{place}: {plain_miss(steps)}\n") }
        strokes.push(stroke_of(card.at, steps))
      }
    }
  }

  var file = List<u8>()
  svg.write(strokes, piece => file.extend(piece))
  CommandResult { stdout: file.utf8_lossy(), stderr }
}

test "any deck gets the plain machine's drawing, warnings, miss and overflow" (seed: u32)
    with scenarios {
  var rng = random.new(seed)
  decks = List.filled_by(5, _ => random_inputs.any_deck(edit rng))
  with_decks(
    () => for each in decks {
      wired = run_command("wire -", input: each.text)
      printed = plain_reader.read(wired.stdout)
      expect wired.exit_code == 0 and wired.stderr == "" and printed.faults == []
      expect run_command("draw -", input: each.text) == plain_draw(each.cards, printed.cards)
      expect run_command("list -", input: each.text) == run_command("list -", input: wired.stdout)
    }
  )
}
