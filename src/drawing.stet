// Draws signs side by side, and on tablets.
import unicode
import ./conventions { Tablet }
import ./shapes { Shape, shape_after, shape_as }
import ./signs { Sign, Value }

const signs_per_row = 10

pub data Figure { shape: Shape, caption: Text }

// The three rows of the shapes, and then the captions, all of the same width.
fn side_by_side(figures: [Figure]) -> List<Text> {
  List.filled_by(4, row => {
    figures
      .map(figure => {
        width = max(figure.shape[0].char_count(), figure.caption.char_count())
        unicode.center(if row < 3 { figure.shape[row] } else { figure.caption[..] }, width)
      })
      .join("  ")
  })
}

pub fn strip(figures: [Figure]) -> Text {
  side_by_side(figures).map(row => "{"    {row}".trim_end()}\n").join("")
}

// A letter's three stages.
pub fn life_of(sign: Sign) -> Text {
  arrow = Figure { shape: ["  ", "->", "  "], caption: "" }
  strip([
    Figure { shape: shapes.picture(sign), caption: sign.word.sounds },
    arrow,
    Figure { shape: shapes.worn(sign), caption: "" },
    arrow,
    Figure { shape: shapes.letter_shape(sign), caption: sign.first_sound() },
  ])
}

fn on_clay(figures: [Figure]) -> Text {
  rows = side_by_side(figures)
  edge = "-".repeat(rows[0].char_count() + 2)
  face = rows[..3].map(row => "  | {row} |\n").join("")
  "  .{edge}.\n{face}  '{edge}'\n{"    {rows[3]}".trim_end()}\n"
}

fn caption(value: Value) -> Text {
  match value.role {
    :picture => value.sign.name
    :whole_sound | :first_sound => value.sounds()
    :hint => "({value.sign.word.kind.name})"
  }
}

// Draws the signs in the shapes of their day, with what each was read as beneath it.
pub fn tablet(past: [Tablet], values: [Value]) -> Text {
  figures = values.map(value => Figure { shape: shape_as(past, value), caption: caption(value) })
  figures.chunks(signs_per_row).map(row => on_clay(row)).join("")
}

pub fn unread_tablet(past: [Tablet], signs: [Sign]) -> Text {
  figures = signs.map(sign => Figure { shape: shape_after(past, sign), caption: "?" })
  figures.chunks(signs_per_row).map(row => on_clay(row)).join("")
}
