// The work that's in the maker. None of it is kept between visits.
import ./design { Design }
import ./level { Level }
import ./pieces { Piece }

pub data Draft {
  design: Design,
  chosen: Piece? = none,
  // What Save last put in My beaches, so that the maker can say so while that's still its beach.
  saved: Level? = none,
}
