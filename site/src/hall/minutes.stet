// The club's minutes: the yarn so far, and everything that the teller is being held to.
import ../evening
import ../rules/applause { has_ribbon }
import ../rules/explanations { Explanation }
import ../rules/measures { Measure }
import ../rules/objections { Objection, effect }
import ../words/listeners { topic }
import ../words/teller { chapter_title, prologue_title }
import ../words/yarn { chapters, prologue }
import ./prose { Prose }
import ./ribbon { Ribbon }

pub view YarnSoFar() {
  <section class="yarn paper">
    <h2 class="eyebrow">"The yarn so far"</h2>
    if evening.tale.is_sequel() {
      <h3>{prologue_title}</h3>
      <Prose passages={prologue(evening.tale)}/>
    }
    for chapter in chapters(evening.tale) {
      <h3>{chapter_title(chapter.boast)}</h3>
      <Prose passages={chapter.passages}/>
    }
  </section>
}

pub view Ledger() {
  <section class="ledger paper">
    <h2 class="eyebrow">"You’re being held to"</h2>
    <ul>
      for measure in Measure.all {
        if evening.tale.held(measure) is some(size) { <Measured measure={measure} size={size}/> }
      }
      for i, explanation in evening.tale.explanations() key i {
        <Accepted explanation={explanation}/>
      }
    </ul>
  </section>
}

view Measured(measure: Measure, size: Int) {
  <li class="measurement">
    <span>{measure.label}</span>
    if evening.tale.stated(measure) is none { <small>"last year’s"</small> }
    if has_ribbon(measure, evening.tale) { <Ribbon words="ribbon"/> }
    <b>{measure.show(size)}</b>
    <button
      class="link"
      aria-label="Retract the {measure.label}"
      on.click={evening.choose(:retract(measure))}
    >
      "retract"
    </button>
  </li>
}

view Accepted(explanation: Explanation) {
  <li class="accepted">
    <b>{explanation.label}</b>
    for objection in Objection.all {
      match effect(explanation, objection) {
        some(:eases(number)) => <small class="eases">"{topic(objection)} ÷ {number}"</small>
        some(:backfires(number)) => <small class="backfires">"{topic(objection)} × {number}"</small>
        none => {}
      }
    }
  </li>
}
