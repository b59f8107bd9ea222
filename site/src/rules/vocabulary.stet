// What a made beach can be made from, which is all that the twelve beaches and the tides use.
import ./families { families }
import ./levels { levels }

pub const stones: List<Text> = each_once(
  families.flat_map(family => family.stones)
    + levels.flat_map(level => level.beach.stones.map(stone => stone.word))
)

pub const words: List<Text> =
  each_once(families.flat_map(family => family.words) + levels.flat_map(level => level.beach.words))

fn each_once(all: [Text]) -> List<Text> { Set.of(all).keys().sorted() }
