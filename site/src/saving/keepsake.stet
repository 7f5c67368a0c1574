// Puts a text aside in the browser, where the page never opens it or writes over it.

// Keeps `text` under `key`, or `key.2` and so on if that has some other text. Gives false if
// there's no room.
pub fn keep(key: Str, text: Str) -> Bool {
  claim never uses Storage.set except [Storage.set_if_unchanged]
  claim before Storage.set_if_unchanged(_, _, replaced, _) { replaced is none }

  var number = 1
  loop {
    place = if number == 1 { "{key}" } else { "{key}.{number}" }
    if Storage.set_if_unchanged(:local, place, none, text) { return true }
    there = Storage.get(:local, place) else return false
    if there == text { return true }
    number += 1
  }
}
