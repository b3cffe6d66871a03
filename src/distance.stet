// Measures how different two colors look, as their distance in Björn Ottosson's Oklab space.
import colors { Color }
import ./contrast { Curve }
import ./libm { Libm }

// From black to white is 100, and 2 is about the least that people notice.
pub type Distance = Decimal(2)

pub const default_limit: Distance = 25

type Vector = [F64; 3]

const light_to_cones: [Vector; 3] = [
  [0.4122214708, 0.5363325363, 0.0514459929],
  [0.2119034982, 0.6806995451, 0.1073969566],
  [0.0883024619, 0.2817188376, 0.6299787005],
]

const roots_to_oklab: [Vector; 3] = [
  [0.2104542553, 0.7936177850, -0.0040720468],
  [1.9779984951, -2.4285922050, 0.4505937099],
  [0.0259040371, 0.7827717662, -0.8086757660],
]

fn dot(a: [F64], b: [F64]) -> F64 { a[0] * b[0] + a[1] * b[1] + a[2] * b[2] }

fn transform(matrix: [Vector; 3], vector: [F64]) -> Vector {
  require vector.size == 3

  [dot(matrix[0], vector), dot(matrix[1], vector), dot(matrix[2], vector)]
}

fn to_oklab(palette: [Color], curve: Curve) -> List<Vector> {
  var cones = List<F64>()
  for color in palette {
    light = [curve.light(color.red()), curve.light(color.green()), curve.light(color.blue())]
    cones.extend(transform(light_to_cones, light))
  }

  roots = Libm.cbrt(cones)
  roots.chunks(3).map(three => transform(roots_to_oklab, three))
}

// Returns how far each of the others is from the origin, whatever their opacity. It rounds up, so
// that a color just beyond a limit isn't taken to be within it.
pub fn from(origin: Color, others: [Color], curve: Curve) -> List<Distance> {
  start = to_oklab([origin], curve)[0]
  to_oklab(others, curve).map(end => {
    length = (end[0] - start[0]).hypot(end[1] - start[1]).hypot(end[2] - start[2])
    Distance.from_float(100.0 * length, :up) else panic("the cube root of a fraction is finite")
  })
}

// A change of color. Only this module can make one, so its distance has always been measured.
pub type Move {
  pub readonly start: Color,
  pub readonly end: Color,
  pub readonly distance: Distance,
}

pub fn Move.new(start: Color, end: Color, curve: Curve) -> Move {
  claim result.start == start and result.end == end
  claim any from(origin, others, _) returned distances {
    origin == start and others == [end] and distances.first() == result.distance
  }

  Move { start, end, distance: from(start, [end], curve)[0] }
}
