// Finds room in the window for a notice, where it covers nothing that has to stay clear.

// A notice has no use for more pixels than these.
const ample_width = 300
const ample_height = 200

// A part of the window, in pixels from its top left corner. It's empty if its sides cross.
pub data Area { left: Int, top: Int, right: Int, bottom: Int }

pub fn Area.width(self) -> Int { max(@right - @left, 0) }

pub fn Area.height(self) -> Int { max(@bottom - @top, 0) }

spec fn Area.has(self, x: Int, y: Int) -> Bool { @left <= x < @right and @top <= y < @bottom }

// The roomiest part of an area that's clear of the obstacles. Of those that are ample, it's the
// one that's nearest to the bottom right corner.
pub fn room_in(area: Area, obstacles: [Area]) -> Area {
  claim every x: Int, y: Int {
    if result.has(x, y) {
      area.has(x, y) and (every it in obstacles { not it.has(x, y) })
    }
  }

  obstacle = obstacles.last() else return area
  rest = obstacles[..obstacles.size - 1]
  above = room_in(Area { ..area, bottom: min(area.bottom, obstacle.top) }, rest)
  below = room_in(Area { ..area, top: max(area.top, obstacle.bottom) }, rest)
  before = room_in(Area { ..area, right: min(area.right, obstacle.left) }, rest)
  beyond = room_in(Area { ..area, left: max(area.left, obstacle.right) }, rest)
  better_of(better_of(above, below), better_of(before, beyond))
}

fn better_of(one: Area, other: Area) -> Area {
  claim result == one or result == other

  if merit(one) >= merit(other) { one } else { other }
}

fn merit(room: Area) -> (Int, Int, Int) {
  (min(room.width(), ample_width) * min(room.height(), ample_height), room.bottom, room.right)
}
