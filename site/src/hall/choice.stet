// The choice between a fresh tale and the sequel, with all that the sequel would inherit.
import ../evening
import ../rules/allowed { most_explanations }
import ../rules/club { Kind }
import ../rules/measures { heirlooms }
import ../rules/tale { Tale }

pub view Choice(sequel: Tale) {
  live props = heirlooms.filter(it => sequel.inherited(it) is not none)
  live explanations = sequel.inherited_explanations()

  <section class="choice paper" aria-labelledby="choice">
    <h2 id="choice" class="eyebrow">"What will you tell tonight?"</h2>
    <div class="kinds">
      <Offer kind={:fresh} label="A fresh tale" is_chosen={not evening.tale.is_sequel()}/>
      <Offer kind={:sequel} label="The sequel" is_chosen={evening.tale.is_sequel()}/>
    </div>
    if @props.is_empty() and @explanations.is_empty() {
      <p class="inherits">"The sequel is part {sequel.part()}, and inherits nothing."</p>
    } else {
      <p class="inherits">"The sequel is part {sequel.part()}, and inherits:"</p>
      <ul>
        for prop in @props {
          <li>"{prop.label} "<b>{prop.show(sequel.size(prop))}</b></li>
        }
        for i, explanation in @explanations key i { <li class="sly">{explanation.label}</li> }
      </ul>
    }
    <p class="terms">
      "It allows {most_explanations(sequel)} new explanations, and each boast that beats last year’s wins a ribbon."
    </p>
  </section>
}

view Offer(kind: Kind, label: Str, is_chosen: Bool) {
  <button class="plain" aria-pressed={is_chosen} on.click={evening.choose_kind(kind)}>
    {label}
  </button>
}
