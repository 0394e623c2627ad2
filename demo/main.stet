// Prints an SVG picture of some paths, each with its offsets at several distances.

import markup
import parallels { Path, Piece, Run, Segment, Side, offset, point }

data Exhibit { title: Text, path: Path, sides: List<Side>, spacing: F64, count: Int }

fn line(x: F64, y: F64) -> Segment { :line_to(point(x, y)) }

fn arc(x: F64, y: F64, degrees: F64) -> Segment { :arc_to(point(x, y), degrees.to_radians()) }

// Each fits in a square that's 100 wide.
fn exhibits() -> List<Exhibit> {
  road = Path {
    start: point(8, 20),
    segments: [
      line(60, 20),
      arc(60, 50, 180),
      line(35, 50),
      arc(35, 62, -180),
      line(45, 62),
      line(58, 82),
      line(92, 74),
    ],
  }

  flask = Path {
    start: point(6, 74),
    segments: [line(43, 74), line(43, 58), arc(57, 58, 330), line(57, 74), line(94, 74)],
  }

  knot = Path { start: point(10, 11), segments: [line(62, 37), arc(38, 37, 307), line(90, 11)] }
  comb = Path {
    start: point(8, 60),
    segments: [
      line(20, 60),
      line(20, 20),
      line(26, 20),
      line(26, 60),
      line(38, 60),
      line(47, 15),
      line(56, 60),
      line(64, 60),
      line(64, 28),
      arc(82, 28, 180),
      line(82, 60),
      line(92, 60),
    ],
  }

  [
    Exhibit { title: "Tight bends", path: road, sides: [:left, :right], spacing: 3, count: 4 },
    Exhibit { title: "A narrow neck", path: flask, sides: [:left], spacing: 3, count: 6 },
    Exhibit {
      title: "A path that crosses itself",
      path: knot,
      sides: [:left, :right],
      spacing: 3,
      count: 4,
    },
    Exhibit { title: "Slots", path: comb, sides: [:left], spacing: 2.5, count: 8 },
  ]
}

// An arc is drawn in halves, since SVG can't draw a full circle as one.
fn outline(piece: Piece) -> Text {
  :arc(bend) =
    piece.shape else return "M{piece.start.x} {piece.start.y} L{piece.end.x} {piece.end.y}"

  command = "A{bend.radius} {bend.radius} 0 0 {if bend.sweep > 0.0 { 1 } else { 0 }}"
  middle = piece.point_at(0.5)
  "M{piece.start.x} {piece.start.y} {command} {middle.x} {middle.y} {command} {piece.end.x} {piece.end.y}"
}

fn draw_source(runs: [Run]) -> Html {
  shape = runs.flat_map(run => run.pieces).map(outline).join(" ")
  "<path d='{shape}' stroke='#1d2433' stroke-width='1.1'/>"
}

fn draw_piece(piece: Piece) -> Html {
  color = if piece.origin is :corner(_) { "#e8710a" } else { "#1a73e8" }
  "<path d='{outline(piece)}' stroke='{color}' stroke-width='0.45'/>"
}

fn draw(exhibit: Exhibit, left: Int, top: Int) -> Html {
  var marks: List<Html> = [draw_source(offset(exhibit.path, :left, 0).runs)]
  for side in exhibit.sides {
    for step in 1..=exhibit.count {
      for run in offset(exhibit.path, side, exhibit.spacing * F64(step)).runs {
        marks.append(run.pieces.map(draw_piece))
      }
    }
  }

  // SVG's y axis points down, so the drawing is flipped.
  """
    <g transform="translate({left} {top + 100}) scale(1 -1)" fill="none" stroke-linecap="round">{marks}</g>
    <text x="{left + 50}" y="{top + 106}">{exhibit.title}</text>
    """
}

fn main() {
  var panels = List<Html>()
  for index, exhibit in exhibits() {
    panels.push(draw(exhibit, 5 + index % 2 * 110, 2 + index / 2 * 112))
  }

  picture: Html = """
    <svg xmlns="http://www.w3.org/2000/svg" viewBox="0 0 220 234" font-family="sans-serif" font-size="4.5" text-anchor="middle">
    <rect width="220" height="234" fill="white"/>{panels}
    <text x="110" y="230" font-size="3.5" fill="#555">Blue pieces come from segments, and orange ones from corners.</text>
    </svg>
    """
  Console.print(picture.text())
}
