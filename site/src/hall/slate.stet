// A listener's arithmetic, chalked up factor by factor.
import ../rules/sums { Factor, Sum }
import ../words/listeners { headings, origin }

pub view Slate(sum: Sum) {
  live (need_heading, have_heading) = headings(sum.objection)
  live (needed, available) = (sum.needed().with_commas(), sum.available().with_commas())
  live unit = sum.objection.unit

  <div class="slate">
    <Working heading={@need_heading} times={sum.times} over={sum.over} total="{@needed} {@unit}"/>
    <Working heading={@have_heading} times={sum.limit} over={[]} total="{@available} {@unit}"/>
    <p class="verdict" class.settled={not sum.is_conflict()}>
      if sum.is_conflict() {
        "{@needed} is more than {@available}. It doesn’t add up."
      } else {
        "{@needed} is no more than {@available}. That adds up."
      }
      if sum.has_fraction() { <small>"The fraction is dropped, in your favor."</small> }
    </p>
  </div>
}

view Working(heading: Str, times: [Factor], over: [Factor], total: Str) {
  <div class="working">
    <p class="total"><span>{heading}</span>" "<b>{total}</b></p>
    <p class="factors">
      for i, factor in times key i {
        <Chalked sign={if i == 0 { "" } else { "×" }} factor={factor}/>
      }
      for i, factor in over key i { <Chalked sign="÷" factor={factor}/> }
    </p>
  </div>
}

view Chalked(sign: Str, factor: Factor) {
  <span
    class="factor"
    class.yours={factor.source is :stated(_) | :inherited(_)}
    class.sly={factor.source is :explained(_)}
  >
    <span class="sign">{sign}</span>
    <b>{factor.number.with_commas()}</b>
    <small>{origin(factor)}</small>
  </span>
}
