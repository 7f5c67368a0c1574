// A notice about the save. It has a place of its own on the page, so that it lies over nothing.
import ../saving/notices { Notice, Trouble }
import ../saving/save

pub view NoticeOf(trouble: Trouble) {
  // The key brings it into view again at each change, and has it read out again.
  if save.is_lasting(trouble) and notices.posted.get(trouble) is some(notice) {
    <Posted notice={notice} key={notices.times_renewed}/>
  }
}

view Posted(notice: Notice) {
  live id: HtmlName = "notice-{notice.trouble.name}"

  task come_into_view { Window.scroll_into_view(@id) }

  <div id={@id} class="notice paper" role="alert">
    <p>{words(notice)}</p>
    <button on.click={notices.dismiss(notice.trouble)}>"Dismiss"</button>
  </div>
}

table words(notice: Notice) -> Str {
  :starting_afresh  => "Your saved tales couldn’t be read, so the contest starts afresh. The old save is kept in this browser."
  :still_holding    => "Your saved tales couldn’t be read. This page still has what it last read, and your next move saves that. If you leave first, the contest starts afresh. The old save is kept in this browser."
  :copy_kept        => "Another tab started afresh. Your earlier tales are kept in this browser."
  :no_room_for_copy => "Another tab started afresh, and there was no room in this browser to keep your earlier tales."
  :not_saved        => "Your changes couldn't be saved on this device."
}
