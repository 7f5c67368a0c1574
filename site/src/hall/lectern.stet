// Where the teller works: pulling the tape, picking an answer, and saying it.
import icons { Icon }
import ../evening
import ../front_page
import ../rules/applause { applause }
import ../rules/explanations { Explanation }
import ../rules/measures { Measure, Measurement, boasts }
import ../rules/sums { settling_sizes }
import ../saving/save
import ../words/score { signed }
import ../words/teller { chapter_title, excuse }
import ../words/yarn { lead_in }
import ./answers { Answers }
import ./ribbon { Prospect }
import ./tape { Tape }

pub view Lectern() {
  // The lectern takes the focus when the button that had it goes away.
  <section
    class="lectern paper"
    aria-label="Your turn"
    tabindex="-1"
    on.keydown.escape={evening.put_down()}
  >
    if evening.reading is some(reading) {
      <Pulling reading={reading} key={(reading.measure, evening.answer)}/>
    } else if evening.answer is some(:explain(explanation)) {
      <Explaining explanation={explanation}/>
    } else if evening.challenged is some(sum) {
      <Answers objection={sum.objection}/>
    } else {
      <Swearing/>
    }
  </section>
}

// Quick presses of these all count, since shield.stet lets them by.
pub const plus_and_minus = ".stepper"

view Pulling(reading: Measurement) {
  live measure = reading.measure
  live is_retraction = evening.answer is some(:retract(_))
  live (before, after) = lead_in(@measure, evening.tale, @is_retraction)
  live objection = evening.challenged?.objection
  live is_disputed = @objection is some(raised) and raised.mentions(@measure)
  live settling = if @is_disputed and @objection is some(raised) {
    settling_sizes(raised, @measure, evening.tale)
  } else {
    none
  }

  <h2 class="eyebrow">{heading(@measure, @is_retraction)}</h2>
  <p class="line">"“{@before}"<strong>{@measure.show(reading.size)}</strong>"{@after}”"</p>
  <Tape
    reading={reading}
    least={evening.least_for(@measure)}
    record={save.club.record().held(@measure)}
    settling={@settling}
    takes_focus={evening.answer is not none}
    on.pull={evening.pull(value)}
    on.enter={evening.speak()}
  />
  if boasts.has(@measure) and evening.tale.last_year(@measure) is some(to_beat) {
    <Prospect boast={@measure} to_beat={to_beat}/>
  }
  <footer>
    <button
      class="icon stepper"
      aria-label="A little less"
      on.click={evening.pull(reading.size - 1)}
    >
      <Icon name={icons.minus}/>
    </button>
    <button
      class="icon stepper"
      aria-label="A little more"
      on.click={evening.pull(reading.size + 1)}
    >
      <Icon name={icons.plus}/>
    </button>
    <p class="hint">
      if @settling is some((low, high)) {
        if low == high {
          "Only {@measure.show(low)} would settle it."
        } else {
          "{low} to {@measure.show(high)} would settle it."
        }
      } else if @is_disputed {
        "Nothing on this tape would settle it alone."
      } else if @is_retraction {
        "Pull the tape to what you meant."
      } else {
        "Pull the tape. The bigger the claim, the louder the room."
      }
    </p>
    <Buttons/>
  </footer>
}

fn heading(measure: Measure, is_retraction: Bool) -> Text {
  if is_retraction { return "An open retraction" }
  index = boasts.find(measure) else return "Another exaggeration"
  "Boast {index + 1} of {boasts.size} · {chapter_title(measure)}"
}

view Explaining(explanation: Explanation) {
  <h2 class="eyebrow">"A sly explanation"</h2>
  <p class="line">"“{excuse(explanation)}”"</p>
  <footer>
    <p class="hint">
      "Once they accept this, it’s true for the rest of the tale and its sequels, whether that suits you or not."
    </p>
    <Buttons/>
  </footer>
}

view Swearing() {
  <h2 class="eyebrow">"The last word"</h2>
  <p class="line">"“And that’s just how it happened.”"</p>
  <p>
    "Three pencils are down, and nobody can find a hole in it. Swear to it, and it’s next year’s record."
  </p>
  <button class="primary swear" on.click={front_page.swear()}>"Swear it’s all true"</button>
}

view Buttons() {
  live gain = applause(evening.imagined) - applause(evening.tale)

  if evening.can_speak {
    <span class="gain" class.loss={@gain < 0}>"{signed(@gain)} applause"</span>
  }
  if evening.answer is not none {
    <button class="ghost" on.click={evening.put_down()}>"Never mind"</button>
  }
  <button
    class="primary"
    autofocus={evening.answer is some(:explain(_))}
    disabled={not evening.can_speak}
    on.click={evening.speak()}
  >
    "Say it"
  </button>
}
