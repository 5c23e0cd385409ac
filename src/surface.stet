// The repeating surfaces. Each is where a sum of waves is zero.
import ./shape { Point }

// `frequency` is about how many times the formula rises and falls in one period.
pub table Surface | frequency: F64 {
  gyroid          | 1.0
  primitive       | 1.0
  diamond         | 1.4
  neovius         | 1.0
  iwp             | 1.4
  fischer_koch    | 2.0
}

// The formula's value at a point that's given in radians. Each is scaled to swing by about 1, so
// that equal weights have an equal say in a blend.
pub fn Surface.wave(self, at: Point) -> F64 {
  s = at.map(F64.sin)
  c = at.map(F64.cos)
  c2 = c.times(c) - s.times(s)  // the cosines of twice each angle
  match self {
    :gyroid => (s.x * c.y + s.y * c.z + s.z * c.x) / 1.5
    :primitive => (c.x + c.y + c.z) / 2.1
    :diamond => (s.x * s.y * s.z + s.x * c.y * c.z + c.x * s.y * c.z + c.x * c.y * s.z) / 1.2
    :neovius => (3.0 * (c.x + c.y + c.z) + 4.0 * c.x * c.y * c.z) / 6.8
    :iwp => (2.0 * (c.x * c.y + c.y * c.z + c.z * c.x) - (c2.x + c2.y + c2.z)) / 3.7
    :fischer_koch => (c2.x * s.y * c.z + c2.y * s.z * c.x + c2.z * s.x * c.y) / 1.05
  }
}
