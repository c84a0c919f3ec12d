// The separation test, which says whether two service areas are far enough apart to share a
// channel.
import big

pub type Metres = Int where it >= 0

// A point on the national grid, in whole metres.
pub data Site { easting: Int, northing: Int }

pub data Area { site: Site, radius: Metres }

pub fn Area.west_edge(self) -> i128 { i128(@site.easting) - @radius }

pub fn Area.east_edge(self) -> i128 { i128(@site.easting) + @radius }

// Up to this many metres, a sum of two squares fits in an i128.
const max_short_reach = 1 << 62

pub spec fn squared(n: Int) -> Int { n * n }

// The spec's test, in unbounded numbers.
pub spec fn is_far_enough(a: Area, b: Area, distance: Int) -> Bool {
  squared(a.site.easting - b.site.easting) + squared(a.site.northing - b.site.northing)
    > squared(a.radius + b.radius + distance)
}

// Returns true if the gap between the areas exceeds `distance`. It's exact for any input.
pub fn are_separated(a: Area, b: Area, distance: Metres) -> Bool {
  claim result == is_far_enough(a, b, distance)

  east = (i128(a.site.easting) - b.site.easting).abs()
  north = (i128(a.site.northing) - b.site.northing).abs()
  reach = i128(a.radius) + b.radius + distance
  if east > reach or north > reach { return true }
  if reach <= max_short_reach { return east * east + north * north > reach * reach }
  big_square(east).add(big_square(north)).compare(big_square(reach)) > 0
}

fn big_square(n: i128) -> big.Integer {
  wide = big.Integer.from_i128(n)
  wide.mul(wide)
}
