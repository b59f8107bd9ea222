// The plover acts out the word, by limping along ahead of the fox. The rules take no notice of her.
import ../rules/game { Game }
import ./layout { Point, center_of }
import ./plover_figure { Pose }

pub data Plover { place: Point, facing: F64 = 1.0, pose: Pose = :standing }

const lead = 100.0

pub fn Plover.new(game: Game) -> Plover { Plover { place: destination(game, center_of(game.fox)) } }

pub fn Plover.advance(edit self, game: Game, fox: Point, seconds: F64) {
  goal = destination(game, fox)
  gap = @place.distance_to(goal)
  is_luring = game.outcome == :playing and game.guess() is not none
  is_alarmed = not is_luring and not game.typed.is_empty()
  @pose = if is_alarmed or gap > lead { :flying } else if is_luring { :feigning } else { :standing }

  // She looks where she's going, and when she has nowhere to go she watches the fox.
  sight = if gap > 20.0 {
    goal.x - @place.x
  } else if is_luring {
    @place.x - fox.x
  } else {
    fox.x - @place.x
  }

  @facing = if sight < 0.0 { -1.0 } else { 1.0 }
  @place = @place.part_way_to(goal, 1.0 - (-7.0 * seconds).exp())
}

// She keeps to the side of the nest that's away from where he starts.
fn beside_nest(game: Game) -> Point {
  is_fox_right = game.beach.fox_start.column >= game.beach.nest.column
  center_of(game.beach.nest).moved(if is_fox_right { -62.0 } else { 62.0 }, 8.0)
}

fn destination(game: Game, fox: Point) -> Point {
  if game.outcome != :playing or game.trail.is_empty() { return beside_nest(game) }
  goal = center_of(game.beach.goal(game.guess()))

  // She runs ahead of him toward a stone, and drops behind him when he turns for the nest.
  reach = if game.guess() is none { -lead } else { lead }
  gap = fox.distance_to(goal)
  place = if gap < 1.0 { fox.moved(lead, 0.0) } else { fox.part_way_to(goal, reach / gap) }
  Point {
    x: place.x.clamp(35.0, layout.width - 35.0),
    y: place.y.clamp(70.0, layout.shoreline - 20.0),
  }
}
