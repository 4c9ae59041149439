// What several screens say about the oils.
import ../../share/varieties { Variety }

// This goes with an oil's name, which another oil may have too.
pub view Origin(grower: Text, variety: Variety) { <bdi>{grower}</bdi> " · {variety.label}" }

pub view ReprintWarning(has_flights: Bool = false) {
  <p class="alert warning">
    "Until the tasting opens, changing the oils or the repeats means printing the pouring sheet and the labels again."
    if has_flights {
      " So does a new limit, since any change to the glasses or the limit will draw the flights again."
    }
  </p>
}
