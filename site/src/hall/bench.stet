// The front bench: the three listeners, what they have to say, and their arithmetic.
import widgets/dialog
import ../evening
import ../rules/objections { Objection }
import ../rules/sums { Sum, conflict, has_been_challenged, reckon }
import ../rules/trades { Listener }
import ../words/listeners { concession, just_settled, question, reminders }
import ./portraits { Mood, Portrait }
import ./slate { Slate }

pub view Bench() {
  <section class="bench" aria-label="The listeners">
    <div id="seats" class="seats">
      for listener in Listener.all { <Seat listener={listener}/> }
    </div>
    <div class="talk" aria-live="polite">
      if just_settled(evening.tale) is some(settled) {
        <p class="concession"><b>"{settled.listener.called}: "</b>"“{concession(settled)}”"</p>
      }
      if evening.challenged is some(sum) {
        <Question sum={sum} key={sum.objection}/>
      }
    </div>

    // The slate follows the move that's being lined up, to show whether it would be enough.
    if evening.challenged is some(raised)
        and reckon(raised.objection, evening.imagined) is some(sum) {
      <div class="working-out"><Slate sum={sum}/></div>
    } else {
      <Lull/>
    }
  </section>
}

// A listener's face gives away what they'd make of the move that's being lined up.
fn mood_of(listener: Listener) -> Mood {
  doubts = Objection.all.filter(
    it => it.listener == listener and conflict(it, evening.imagined) is not none
  )
  if evening.challenged is some(sum) and doubts.has(sum.objection) { return :objecting }
  if doubts.is_empty() { :content } else { :doubtful }
}

view Seat(listener: Listener) {
  live mood = mood_of(listener)
  var is_open = false

  <button
    class="plain seat {@mood.name}"
    aria-label="{listener.called} the {listener.trade}, {@mood.name}. See the sums."
    on.click={@is_open = true}
  >
    <span class="cameo"><Portrait listener={listener} mood={@mood}/></span>
    if @mood != :content {
      <span class="flag">
        if @mood == :objecting { "!" } else { "?" }
      </span>
    }
    <b>{listener.called}</b>
    <small>{listener.trade}</small>
  </button>
  if @is_open {
    <Notebook listener={listener} on.close={@is_open = false}/>
  }
}

view Question(sum: Sum) {
  live listener = sum.objection.listener

  <div class="paper speech from-{@listener.name}">
    <h2 class="eyebrow">"{@listener.called} objects"</h2>
    <p class="question">"“{([question(sum, evening.tale)] + reminders(sum)).join(" ")}”"</p>
  </div>
}

view Lull() {
  <div class="lull">
    if evening.tale.moves.is_empty() {
      <p>"Tell them about the fish. Make it as big as you dare."</p>
      <p>
        "These three will check it against what they know of boats, pans and oxen. When they catch you out, "
        <b>"exaggerate"</b>
        " something else, offer a "
        <b>"sly explanation"</b>
        ", or "
        <b>"retract"</b> "."
      </p>
      <p>"Watch their faces as you pull. They remember every word."</p>
    } else if has_been_challenged(evening.tale) {
      <p>"The listeners are satisfied for now. Pick one to look over their sums."</p>
    } else {
      <p>"No objections so far. Pick a listener to look over their sums."</p>
    }
  </div>
}

view Notebook(listener: Listener, on.close) {
  live sums =
    Objection.all.filter(it => it.listener == listener).filter_map(it => reckon(it, evening.tale))

  <dialog.Dialog class="notebook" aria-label="{listener.called}’s sums" on.close={on.close()}>
    <header>
      <h2>"{listener.called}’s sums"</h2>
      <button on.click={on.close()}>"Close"</button>
    </header>
    if @sums.is_empty() {
      <p>"Nothing you’ve said so far concerns a {listener.trade}."</p>
    }
    for sum in @sums key sum.objection { <Slate sum={sum}/> }
  </dialog.Dialog>
}
