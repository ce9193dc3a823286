// The pattern that a finished sheet freezes into, which is a contour map.
//
// Walk clockwise round an oxygen, stepping down at each bond whose hydrogen it holds and up at the
// others. With two of each, you end at the height where you began. So in ice, and only in ice,
// every square between the bonds has a height of its own.
import ./lattice { Oxygen, Side }
import ./layout { Point, center, spacing }
import ./sheet { Sheet }

const bands_per_step = 4

// A point on the landscape.
data Spot { at: Point, height: F64 }

// A flat piece between two contour lines. Its level runs from 0 in the lowest band of the sheet to
// 1 in the highest, and its light from -1 in shade to 1 facing the top left.
pub data Facet { corners: List<Point>, band: Int, level: F64, light: F64 }

// The heights of the squares, in rows. The one at the top left is 0.
pub fn heights(ice: Sheet) -> List<List<Int>> {
  var rows = List.filled(ice.lattice.width + 1, List.filled(ice.lattice.width + 1, 0))
  for oxygen in ice.lattice.oxygens() {
    (column, row) = (oxygen.column, oxygen.row)
    rows[row][column + 1] = rows[row][column] + rise(ice, oxygen, :up)
    rows[row + 1][column + 1] = rows[row][column + 1] + rise(ice, oxygen, :right)
    rows[row + 1][column] = rows[row + 1][column + 1] + rise(ice, oxygen, :down)
  }

  rows
}

fn rise(ice: Sheet, oxygen: Oxygen, side: Side) -> Int { 1 - 2 * ice.held_on(oxygen, side) }

pub fn facets(ice: Sheet) -> List<Facet> {
  rows = heights(ice)
  all = rows.flat_map(row => row)
  (lowest, highest) = ((all.min() else 0) * bands_per_step, (all.max() else 0) * bands_per_step - 1)
  var found = List<Facet>()
  for triangle in ice.lattice.oxygens().flat_map(oxygen => triangles(oxygen, rows)) {
    bottom = min(triangle[1].height, triangle[2].height).to_int_clamped(-99, 99) * bands_per_step
    for band in bottom..bottom + bands_per_step {
      found.push(Facet {
        corners: between_contours(triangle, band).map(spot => spot.at),
        band,
        level: F64(band - lowest) / F64(highest - lowest),
        light: light_on(triangle),
      })
    }
  }

  found
}

// An oxygen's tile has a triangle along each bond. Each runs from the oxygen to two squares,
// clockwise, and climbs by just one step.
fn triangles(oxygen: Oxygen, rows: [List<Int>]) -> List<List<Spot>> {
  corners = [(0, 0), (1, 0), (1, 1), (0, 1)].map(((right, down)) => Spot {
    at: center(oxygen) + Point { x: F64(right) - 0.5, y: F64(down) - 0.5 } * spacing,
    height: F64(rows[oxygen.row + down][oxygen.column + right]),
  })

  middle = Spot { at: center(oxygen), height: corners.sum(corner => corner.height) / 4.0 }
  List.filled_by(4, side => [middle, corners[side], corners[(side + 1) % 4]])
}

// The triangle's two edges from the oxygen are at right angles, so its slope is the sum of theirs.
fn light_on(triangle: [Spot]) -> F64 {
  var slope = Point {}
  for corner in triangle[1..] {
    slope = slope + (corner.at - triangle[0].at) * (corner.height - triangle[0].height)
  }

  (0.6 * slope.x + 1.4 * slope.y) / spacing
}

fn between_contours(triangle: [Spot], band: Int) -> List<Spot> {
  (low, high) = (F64(band) / F64(bands_per_step), F64(band + 1) / F64(bands_per_step))
  cut(cut(triangle, spot => spot.height - low), spot => high - spot.height)
}

// The part of a polygon where `margin` isn't negative.
fn cut(polygon: [Spot], margin: fn(Spot) -> F64) -> List<Spot> {
  var kept = List<Spot>()
  for index, spot in polygon {
    next = polygon[(index + 1) % polygon.size]
    if margin(spot) >= 0.0 { kept.push(spot) }
    if margin(spot) * margin(next) < 0.0 {
      share = margin(spot) / (margin(spot) - margin(next))
      kept.push(Spot {
        at: spot.at.toward(next.at, share),
        height: spot.height + (next.height - spot.height) * share,
      })
    }
  }

  kept
}
