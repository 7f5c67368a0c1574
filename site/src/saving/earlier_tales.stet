// When the save goes bad, a tab that's open may have the only good copy of the club. If another tab
// then starts afresh, those earlier tales are put aside in the browser, and a notice says so.
import json
import storage
import ../rules/club { Club }
import ./format { read_club }
import ./keepsake
import ./notices

// The club that this tab has in place of a bad save, until a good save replaces that.
var held: Club? = none

pub live is_holding = @held is not none

pub fn hold(club: Club) { @held = club }

pub fn let_go() { @held = none }

// A slot whose save has failed stops taking other tabs' values, so save.stet wouldn't hear of them.
live other_tabs = storage.watch(format.key, on.outside_change: keep_if_replaced())

pub fn keep_if_replaced() {
  earlier = @held else return

  // If there's no save at all, the teller has cleared the browser, and nothing is put back in it.
  if Storage.get(:local, format.key) is some(text) {
    newer = read_club(text) else return
    if not newer.carries_on(earlier) {
      is_kept = keepsake.keep("{format.key}.earlier", json.encode(earlier))
      notices.post(if is_kept { :copy_kept } else { :no_room_for_copy })
    }
  }

  let_go()
}
