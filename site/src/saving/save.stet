// The club as it's saved in the browser, where every tab shares it.
import storage
import widgets/toasts
import ../rules/club { Change, Club }
import ./earlier_tales
import ./format { read_club }
import ./notices { Trouble }

// How many times the club has been changed by something other than this page, such as another tab.
pub var outside_changes = 0

live slot = storage.slot(
  format.key,
  Club(),
  from_text: read_club,
  shows_notice: false,
  on.outside_change: @outside_changes += 1,
)

pub live club: Club = @slot.value

// The one way to change the saved club, as app.stet claims. This says whether it was changed.
// `it` is the newest saved club, which may be ahead of the one that the teller has `seen`.
pub fn apply(change: Change, seen: Club) -> Bool {
  // The teller has to have the notice before a bad save is replaced, even if this tab was asleep.
  was_unreadable = @slot.is_unreadable
  @slot.read_again()
  if @slot.is_unreadable and not was_unreadable { return false }

  is_made = @slot.change(it => it.apply(change, seen))
  if is_made {
    notices.renew()
    if not @slot.has_failed { earlier_tales.let_go() }
  } else if @club != seen {
    toasts.show("The tale has changed in another tab, so that wasn’t done.", kind: :warning)
  }

  is_made
}

pub fn is_lasting(trouble: Trouble) -> Bool {
  match trouble {
    :bad_save => @slot.is_unreadable
    :earlier_tales => true
    :unsaved_change => @slot.has_failed
  }
}

// A page that was open when its save went bad goes on with the club that it last `found`.
task tell_of_bad_save {
  restart on @slot.is_unreadable

  if @slot.is_unreadable {
    notices.post(if @slot.found is none { :starting_afresh } else { :still_holding })
  }
}

task mind_earlier_tales {
  restart on @slot.is_unreadable, @slot.found

  // A tab that started afresh itself has only its unsaved moves, and no earlier tales.
  are_earlier = earlier_tales.is_holding or not @slot.has_failed
  if @slot.is_unreadable and are_earlier and @slot.found is some(found) {
    earlier_tales.hold(found)
  }

  earlier_tales.keep_if_replaced()
}
