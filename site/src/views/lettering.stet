// The ground that a word covers on the map. `pixel` is the meters in one pixel.
import ../rules/geometry { Bounds, Point, point }

// About how many pixels one letter takes.
const letter = point(6.0, 14.0)

pub fn size_of(text: Str, pixel: F64) -> Point {
  point(F64(text.char_count()) * letter.x, letter.y) * pixel
}

pub fn centered(place: Point, size: Point) -> Bounds {
  Bounds { low: place - size / 2.0, high: place + size / 2.0 }
}

// All of it is at least `gap` beyond `place`, going `away`, whose length is 1.
pub fn beside(place: Point, away: Point, gap: F64, size: Point) -> Bounds {
  centered(place + away * (gap + away.abs().dot(size) / 2.0), size)
}
