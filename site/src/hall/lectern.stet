// Where the teller works: the tape for a boast.
import icons { Icon }
import ../evening
import ../rules/applause { applause }
import ../rules/measures { Measurement, boasts }
import ../words/teller { chapter_title, wording }
import ./tape { Tape }

pub view Lectern() {
  <section class="lectern paper" aria-label="Your turn">
    if evening.reading is some(reading) { <Pulling reading={reading} key={reading.measure}/> }
  </section>
}

view Pulling(reading: Measurement) {
  live measure = reading.measure
  live (before, after) = wording(@measure)

  if boasts.find(@measure) is some(index) {
    <h2 class="eyebrow">"Boast {index + 1} of {boasts.size} · {chapter_title(@measure)}"</h2>
  }
  <p class="line">"“{@before}"<strong>{@measure.show(reading.size)}</strong>"{@after}”"</p>
  <Tape
    reading={reading}
    record={evening.club.record().stated(@measure)}
    on.pull={evening.pull(value)}
    on.enter={evening.speak()}
  />
  <footer>
    <button class="icon" aria-label="A little less" on.click={evening.pull(reading.size - 1)}>
      <Icon name={icons.minus}/>
    </button>
    <button class="icon" aria-label="A little more" on.click={evening.pull(reading.size + 1)}>
      <Icon name={icons.plus}/>
    </button>
    <p class="hint">
      if not evening.can_speak { "Pull the tape. The bigger the claim, the louder the room." }
    </p>
    <SayIt/>
  </footer>
}

view SayIt() {
  live gain = applause(evening.imagined) - applause(evening.tale)

  if evening.can_speak {
    <span class="gain" class.loss={@gain < 0}>"{signed(@gain)} applause"</span>
  }
  <button id="say" class="primary" disabled={not evening.can_speak} on.click={evening.speak()}>
    "Say it"
  </button>
}

fn signed(number: Int) -> Text {
  if number < 0 { "−{(-number).with_commas()}" } else { "+{number.with_commas()}" }
}
