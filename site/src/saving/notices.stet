// The notices about the save. Each stays until it's dismissed, a change is made or its trouble is
// over, and has a place of its own on the page, so that it lies over nothing.

// What a notice is about. There's at most one notice about each.
pub type Trouble = bad_save | earlier_tales | unsaved_change

pub table Notice   | trouble: Trouble {
  starting_afresh  | :bad_save
  still_holding    | :bad_save
  copy_kept        | :earlier_tales
  no_room_for_copy | :earlier_tales
  not_saved        | :unsaved_change
}

table words(notice: Notice) -> Str {
  :starting_afresh  => "Your saved tales couldn’t be read, so the contest starts afresh. The old save is kept in this browser."
  :still_holding    => "Your saved tales couldn’t be read. This page still has what it last read, and your next move saves that. If you leave first, the contest starts afresh. The old save is kept in this browser."
  :copy_kept        => "Another tab started afresh. Your earlier tales are kept in this browser."
  :no_room_for_copy => "Another tab started afresh, and there was no room in this browser to keep your earlier tales."
  :not_saved        => "Your changes couldn't be saved on this device."
}

var posted = Map<Trouble, Notice>()
var times_cleared = 0

pub fn post(notice: Notice) { @posted[notice.trouble] = notice }

pub fn take_down(trouble: Trouble) { _ = @posted.swap_remove(trouble) }

pub fn clear() {
  @posted.clear()
  @times_cleared += 1
}

// The place for the notice about one trouble.
pub view NoticeOf(trouble: Trouble) {
  // By its key, one that's cleared and posted again comes into view again, and is read out again.
  if @posted.get(trouble) is some(notice) { <Posted notice={notice} key={@times_cleared}/> }
}

view Posted(notice: Notice) {
  live id: HtmlName = "notice-{notice.trouble.name}"

  task come_into_view { Window.scroll_into_view(@id) }

  <div id={@id} class="notice paper" role="alert">
    <p>{words(notice)}</p>
    <button on.click={take_down(notice.trouble)}>"Dismiss"</button>
  </div>
}
