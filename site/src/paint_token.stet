// Draws the numbered discs that hints and trials put on the sheet.
import ./colors
import ./layout { Point }
import ./pen { Pen, disc, label }

// The size of a token that stands for a hydrogen.
pub const token_radius = 12.5

// The type is sized to fit one digit, unless a size is given.
pub fn paint_token(
  pen: Pen,
  text: Str,
  at: Point,
  radius: F64,
  color: Str,
  type_size: F64? = none,
) {
  disc(pen, at, radius, color)
  label(pen, text, at, type_size else (radius * 1.4), colors.dark)
}
