// The sly explanations. What each does to the listeners' sums is in objections.stet.
import json { Json }

pub table Explanation | label: Str {
  hollow              | "mostly air"
  oily                | "oily fish"
  curled              | "curled up"
  green               | "green timber"
  soil                | "rich soil"
  popcorn             | "popcorn snow"
  snowshoes           | "snowshoes"
  cold                | "cold snap"
  downhill            | "all downhill"
  syrup               | "stiff syrup"
  aroma               | "the smell"
  bears               | "bears in hats"
}

pub Explanation is Json
