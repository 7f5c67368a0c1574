// The ways to answer a challenge.
import icons { Icon }
import ../evening
import ../rules/allowed { explanations_for, explanations_left, most_explanations }
import ../rules/applause { applause }
import ../rules/enough { just_enough }
import ../rules/explanations { Explanation }
import ../rules/measures { Measure, Measurement }
import ../rules/objections { Objection }
import ../rules/sums { conflict }
import ../words/listeners { backfire_warning }
import ../words/score { signed }
import ../words/teller { excuse }

pub view Answers(objection: Objection) {
  <div class="answers">
    <Exaggerations objection={objection}/>
    <Explanations objection={objection}/>
    <Retractions objection={objection}/>
  </div>
}

view Exaggerations(objection: Objection) {
  live enough = just_enough(evening.tale)

  <div class="exaggerations" role="group" aria-labelledby="exaggerate">
    <h2 id="exaggerate" class="eyebrow">"Exaggerate"</h2>
    match objection.remedy {
      some(prop) if evening.tale.stated(prop) is some(size) => <p class="closed">
        "You said {prop.show(size)} for the {prop.label}, and that stands."
      </p>
      some(prop) if evening.tale.size(prop) == prop.most => <p class="closed">
        "The {prop.label} is at the end of its tape, at {prop.show(prop.most)}. It can’t grow."
      </p>
      some(prop) => <button
        class="plain answer stretch"
        on.click={evening.choose(:exaggerate(prop))}
      >
        <Icon name={icons.ruler}/>"Stretch the {prop.label}"
      </button>
      none => <p class="closed">"That’s a local fact. No tape will stretch it."</p>
    }
    if not @enough.is_empty() { <JustEnough sizes={@enough}/> }
  </div>
}

view JustEnough(sizes: [Measurement]) {
  live gain = applause(evening.tale.after_stating(sizes)) - applause(evening.tale)

  <button class="plain answer enough" on.click={evening.give_just_enough(sizes)}>
    <b>"Just enough: "</b>
    for given in sizes key given.measure {
      <span>"{given.measure.label} {given.measure.show(given.size)},"</span>
      " "
    }
    <span class="earns">"{signed(@gain)} applause"</span>
  </button>
}

view Explanations(objection: Objection) {
  live left = explanations_left(evening.tale)
  live unused = explanations_for(objection, evening.tale)

  <div class="explanations" role="group" aria-labelledby="explain">
    <h2 id="explain" class="eyebrow">
      "Explain "<small>"{@left} of {most_explanations(evening.tale)} left"</small>
    </h2>
    if @left <= 0 {
      <p class="closed">"The room has swallowed all it can."</p>
    } else if @unused.is_empty() {
      <p class="closed">"You’ve used every explanation that bears on this."</p>
    } else {
      for explanation in @unused {
        <Excuse explanation={explanation} objection={objection}/>
      }
    }
  </div>
}

view Excuse(explanation: Explanation, objection: Objection) {
  live is_enough = conflict(objection, evening.tale.after(:explain(explanation))) is none
  live backfire = backfire_warning(explanation)

  <button
    class="plain answer sly"
    aria-label="Explain: {explanation.label}"
    aria-description={@backfire}
    on.click={evening.choose(:explain(explanation))}
  >
    <span>
      "“{excuse(explanation)}” "
      <small>
        if @is_enough { "Settles it." } else { "Helps, but isn’t enough." }
      </small>
      if not @backfire.is_empty() { <em class="backfire">{@backfire}</em> }
    </span>
  </button>
}

view Retractions(objection: Objection) {
  <div class="retractions" role="group" aria-labelledby="retract">
    <h2 id="retract" class="eyebrow">"Retract"</h2>
    for measure in objection.measures() {
      if evening.tale.held(measure) is some(size) { <Retraction measure={measure} size={size}/> }
    }
  </div>
}

view Retraction(measure: Measure, size: Int) {
  <button class="plain answer" on.click={evening.choose(:retract(measure))}>
    "Take back the {measure.show(size)} {measure.label}"
  </button>
}
