// The notices about the save. One that's posted stays until it's dismissed or a change is made, and
// shows for as long as its trouble lasts.

// What a notice is about. There's at most one notice about each.
pub type Trouble = bad_save | earlier_tales | unsaved_change

pub table Notice   | trouble: Trouble {
  starting_afresh  | :bad_save
  still_holding    | :bad_save
  copy_kept        | :earlier_tales
  no_room_for_copy | :earlier_tales
  not_saved        | :unsaved_change
}

pub var posted = Map<Trouble, Notice>()
pub var times_renewed = 0

pub fn post(notice: Notice) { @posted[notice.trouble] = notice }

pub fn dismiss(trouble: Trouble) { _ = @posted.swap_remove(trouble) }

// A change ends the notices that came before it, and has its own in case the save fails.
pub fn renew() {
  @posted.clear()
  post(:not_saved)
  @times_renewed += 1
}
