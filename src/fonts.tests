// How much room words take on the map. These widths are the tests' own, and not the program's
// estimates.
import ./measures { Frame }
import ./picture { Mark }

// The widths of ASCII's characters from the space on, in tenths of a pixel. They're for 12-pixel
// DejaVu Sans, which is among the widest of the usual fonts.
const letter_widths = [
  38, 48, 55, 100, 76, 114, 94, 33, 47, 47, 60, 100, 38, 43, 38, 40, 76, 76, 76, 76, 76, 76, 76, 76,
  76, 76, 40, 40, 100, 100, 100, 64, 120, 82, 82, 84, 92, 76, 69, 93, 90, 35, 35, 79, 67, 104, 90,
  95, 72, 95, 83, 76, 73, 88, 82, 119, 82, 73, 82, 47, 40, 47, 100, 60, 60, 74, 76, 66, 76, 74, 42,
  76, 76, 33, 33, 70, 33, 117, 76, 73, 76, 76, 49, 62, 47, 76, 71, 98, 71, 71, 63, 76, 40, 76, 100,
]

// The viewer chooses the font.
pub table Font | scale: F64 {
  wide         | 1.0
  narrow       | 0.8
}

pub fn Font.width(self, words: Str) -> F64 {
  @scale * F64(words.bytes.sum(letter => letter_widths[letter - ' '])) / 10.0
}

// The edges of these words.
pub fn Font.frame(self, text: Mark) -> Frame { frame_of_width(text, @width(text.words)) }

pub fn frame_of_width(text: Mark, width: F64) -> Frame {
  (x, baseline) = text.points[0]
  left = match text.anchor {
    "start" => x
    "end" => x - width
    else => x - width / 2.0
  }

  Frame { left, right: left + width, top: baseline - 11.2, bottom: baseline + 2.8 }
}
