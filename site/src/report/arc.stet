// Lays seats out in a half circle, in a picture that's 200 wide and 104 high.
pub data Spot { x: F64, y: F64 }

// The spots run from left to right, so neighbors in the list sit together.
pub data Arc { spots: List<Spot>, radius: F64 }

const pi = 3.141592653589793
const outer_ring = 84.0
const depth = 58.0

pub fn arc_of(seats: Size) -> Arc {
  rings = if seats <= 9 { 1 } else { (F64(seats) / 5.5).sqrt().ceil().to_int_clamped(2, 99) }
  gap = depth / F64(rings)
  reaches = List.filled_by(rings, ring => outer_ring - gap * F64(ring))

  var placed = List<(F64, Spot)>(), radius = min(15.0, gap * 0.45)
  for ring, reach in reaches {
    // Each ring takes its share of the seats that are left, by its length.
    share = F64(seats - placed.size) * reach / reaches[ring..].sum()
    count = share.round().to_int_clamped(0, seats)
    for at in 0..count {
      angle = pi * (F64(at) + 0.5) / F64(count)
      placed.push((angle, Spot { x: 100.0 - reach * angle.cos(), y: 101.0 - reach * angle.sin() }))
      radius = min(radius, 0.44 * pi * reach / F64(count))
    }
  }

  placed.sort_with((a, b) => a.0 < b.0)
  Arc { spots: placed.map(entry => entry.1), radius }
}

test "every seat is in the picture, and none touches another" {
  seats = each(0..=199)
  arc = arc_of(seats)
  expect arc.spots.size == seats
  for at, spot in arc.spots {
    expect arc.radius <= spot.x <= 200.0 - arc.radius and arc.radius <= spot.y <= 104.0 - arc.radius
    for other in arc.spots[..at] {
      (across, down) = (spot.x - other.x, spot.y - other.y)
      expect (across * across + down * down).sqrt() > 2.0 * arc.radius
    }
  }
}
