// A figure is a card and all that follows it in a deck, which is drawn as one stroke.
must only panic explicitly

import ./outline { Outline }
import ./setup { Setup }

// What a curve's card and an outline's have in common. `line` is where the card is, and a closed
// figure is one that's meant to end where it began.
pub data Heading { name: Text, line: Int, is_closed: Bool }

pub type Shape = curve(Setup) | outline(Outline)

pub data Figure { heading: Heading, shape: Shape }

// Calls `visit` with each of the curves that draw a figure, in order. An outline's are named for
// their pieces, and none is closed, since it's only a part of the outline.
pub fn Figure.each_curve<E>(self, visit: fn(Heading, Setup) fails E) {
  match @shape {
    :curve(setup) => visit(@heading, setup)
    :outline(outline) => for at, piece in outline.pieces {
      heading = Heading { name: "{@heading.name}-{at + 1}", line: @heading.line, is_closed: false }
      for setup in piece.wire() { visit(heading, setup) }
    }
  }
}
