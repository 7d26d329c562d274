// Lists the places that are worth trying for something that has to keep clear of other things.
import ./geometry { Rect, common_part, is_inside }

// Places for a box within `area`, each up against its sides or the obstacles, or level with its
// middle. A box that's clear of the obstacles can be slid to such a place, so if there's any clear
// place, one of these is. Only the obstacles' positions count, and not their floors.
pub fn spots(area: Rect, width: Size, height: Size, obstacles: [Rect]) -> List<Rect> {
  claim every spot in result {
    spot.width() == width and spot.height() == height and is_inside(spot, area)
  }

  inside = obstacles.filter_map(obstacle => common_part(area, obstacle))
  lefts = stops(area.left, area.right, width, inside.map(rect => (rect.left, rect.right)))
  tops = stops(area.top, area.bottom, height, inside.map(rect => (rect.top, rect.bottom)))
  var found = List<Rect>()
  for left in lefts {
    for top in tops {
      found.push(Rect { ..area, left, top, right: left + width, bottom: top + height })
    }
  }

  found
}

// The same in one dimension, as the places where the box would start.
fn stops(from: Size, to: Size, length: Size, obstacles: [(Size, Size)]) -> List<Size> {
  claim every start in result { from <= start and start + length <= to }

  ends: List<Int> = [from, to - length, (from + to - length) / 2]
  var found = List<Size>()
  for start in ends + obstacles.flat_map(((near, far)) => [near - length, Int(far)]) {
    if from <= start <= to - length { found.push_unique(start) }
  }

  found
}
