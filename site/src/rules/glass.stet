// The four kinds of sea glass, and how much light a piece of each absorbs.
import ./geometry { Outline }

// How much red, green and blue has been taken out of the daylight. More is darker.
pub data Shade { red: Int = 0, green: Int = 0, blue: Int = 0 }

pub fn Shade.plus(self, other: Shade) -> Shade {
  Shade { red: @red + other.red, green: @green + other.green, blue: @blue + other.blue }
}

pub fn Shade.minus(self, other: Shade) -> Shade {
  Shade { red: @red - other.red, green: @green - other.green, blue: @blue - other.blue }
}

pub fn Shade.distance(self, other: Shade) -> Int {
  claim result >= 0
  claim (result == 0) == (self == other)

  (@red - other.red).abs() + (@green - other.green).abs() + (@blue - other.blue).abs()
}

pub table Tint | per_depth: Shade {
  green        | Shade { red: 7, green: 2, blue: 5 }
  brown        | Shade { red: 2, green: 5, blue: 11 }
  blue         | Shade { red: 8, green: 3, blue: 1 }
  frosted      | Shade { red: 1, green: 1, blue: 1 }
}

pub table Thickness | depth: Int {
  thin              | 1
  thick             | 2
}

// `form` is a word for the shape, such as "wedge", which tells pieces of one tint apart.
pub data Glass { tint: Tint, thickness: Thickness, form: Text, outline: Outline }

pub fn Glass.name(self) -> Text { "{@thickness.name} {@tint.name} {@form}" }

pub fn Glass.absorbs(self) -> Shade {
  // A thin piece absorbs its tint's amounts, and a thick one twice as much.
  spec times = if @thickness == :thick { 2 } else { 1 }
  claim result.red == times * @tint.per_depth.red
    and result.green == times * @tint.per_depth.green
    and result.blue == times * @tint.per_depth.blue

  // No glass adds light, and none is perfectly clear.
  claim result.red > 0 and result.green > 0 and result.blue > 0

  (shade, depth) = (@tint.per_depth, @thickness.depth)
  Shade { red: depth * shade.red, green: depth * shade.green, blue: depth * shade.blue }
}
