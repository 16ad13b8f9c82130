// Small regions for tests, in three dimensions of three values each.

import bitset { BitSet }
import ./region { Point, Region }
import ./scope { Scope }

// Bit n is set if value n is excluded, so the small numbers that tests favor give large regions.
pub type Exclusions = Int where 0 <= it <= 7

pub data Sample { excluded: [Exclusions; 3] }

pub fn Sample.region(self) -> Region {
  region_of(@excluded.map(mask => [Size(0), 1, 2].filter(value => (mask >> value) & 1 == 0)))
}

pub fn Sample.scope(self) -> Scope { Scope(@region(), space_of(3, 3)) }

pub fn space_of(dimension_count: Size, value_count: Size) -> Region {
  Region { allowed: List.filled(dimension_count, BitSet.new().complement(value_count)) }
}

pub fn is_in(point: Point, region: Region) -> Bool {
  every dimension in 0..point.size { region.allowed[dimension].has(point[dimension]) }
}

pub fn region_of(allowed: [List<Size>]) -> Region {
  Region { allowed: allowed.map(values => BitSet.of(values)) }
}

pub fn all_points() -> List<Point> {
  List.filled_by(27, n => [Size(n / 9), Size(n / 3 % 3), Size(n % 3)])
}
