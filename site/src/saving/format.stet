// What a save looks like in the browser, and whether a saved text is sound.
import json { Json }
import ../rules/club { Club }
import ../rules/tale { Prequel }

pub const key = "it-was-this-big"

// A saved club, without the defaults that would read a damaged name as "no yarns" or "no moves".
data SavedClub is Json { tale: SavedTale, yarns: List<SavedTale> }
type SavedTale = Map<Text, json.RawJson>

// A prequel whose name is damaged would be skipped, which would pass a sequel off as a fresh tale.
fn is_whole(tale: SavedTale) -> Bool {
  tale.has("moves")
    and tale.all(
      (name, value) => name == "prequel" or json.try_decode<Prequel>(value.text()) is none
    )
}

// The club in some saved text, unless any part of it is damaged or missing.
pub fn read_club(text: Str) -> Club? {
  saved = try json.try_decode<SavedClub>(text)
  if not is_whole(saved.tale) or not saved.yarns.all(is_whole) { return none }
  json.try_decode<Club>(text)
}
