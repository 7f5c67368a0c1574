// The picture of whatever is being talked about, and the room that's looking at it.
import ../evening
import ../picture/picture { Picture }
import ../picture/shots { Shot }
import ../rules/tale { Tale }
import ../saving/save
import ./crowd { Crowd }
import ./stretch { reach_of }

pub view Stage() {
  live shot = Shot.of_stage(evening.tale, evening.on_tape, evening.challenged?.objection)
  live delight = afterglow(if evening.can_speak { evening.imagined } else { evening.tale })

  <div class="stage">
    <Picture tale={evening.imagined} shot={@shot} record={save.club.record()}/>
    <Crowd delight={@delight}/>
  </div>
}

const explanation_delight = 0.45

// The room is still enjoying the last thing that it heard.
fn afterglow(tale: Tale) -> F64 {
  match tale.moves.last() {
    some(:state(given)) => reach_of(given.measure, given.size)
    some(:explain(_)) => explanation_delight
    some(:retract(_)) | none => 0.0
  }
}
