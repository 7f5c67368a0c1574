// A finished yarn, as the next morning's front page.
import icons { Icon }
import extra/zoomable { Zoomable }
import widgets/toasts
import ../front_page
import ../hall/prose { Prose }
import ../hall/ribbon { Ribbon }
import ../picture/picture { Picture }
import ../picture/shots { Shot }
import ../rules/applause { applause, is_tallest, ribbons, title }
import ../rules/measures { boasts }
import ../rules/tale { Tale }
import ../saving/save
import ../words/score { score }
import ../words/teller { chapter_title, prologue_title }
import ../words/yarn { Chapter, chapters, plain_text, prologue }

pub view Gazette(year: Int, yarn: Tale) {
  live previous = save.club.yarn_of(year - 1)

  <main class="gazette paper">
    <header>
      <p class="masthead">"The Lake Perhaps Gazette"</p>
      <p class="dateline">
        <span>"Winter {year}"</span><span>"Every figure checked"</span><span>"Two cents"</span>
      </p>
      if yarn.is_sequel() {
        <p class="part eyebrow">"Part {yarn.part()} of a tale begun in {year - yarn.part() + 1}"</p>
      }
      <h2 tabindex="-1" autofocus>{headline(yarn)}</h2>
      <p class="standfirst">
        if is_tallest(yarn) { "Named " } else { "Teller named " }
        <b>{title(yarn)}</b>
        ". {standing(year)}"
      </p>
      if yarn.is_sequel() { <Prizes yarn={yarn}/> }
    </header>
    <Figures yarn={yarn} previous={@previous}/>
    <Actions year={year} yarn={yarn}/>
    if yarn.is_sequel() {
      <section class="prologue">
        <h3>{prologue_title}</h3>
        <Prose passages={prologue(yarn)}/>
      </section>
    }
    <div class="chapters">
      for chapter in chapters(yarn) {
        <Story chapter={chapter} yarn={yarn} previous={@previous}/>
      }
    </div>
  </main>
}

fn headline(yarn: Tale) -> Text {
  "{yarn.size(:fish)}-Foot Pike Hauled {yarn.size(:road).with_noun("Mile", "Miles")} to Supper"
}

fn standing(year: Int) -> Text {
  verb = if year + 1 == save.club.year() { "is" } else { "was" }
  "This {verb} the local record for {year + 1}."
}

view Prizes(yarn: Tale) {
  live won = ribbons(yarn)

  <p class="prizes">
    for boast in @won { <Ribbon words="Ribbon for the {boast.label}"/> }
    if @won.is_empty() { <i>"No ribbons this year."</i> }
  </p>
}

view Figures(yarn: Tale, previous: Tale?) {
  <dl class="figures">
    for boast in boasts {
      <Figure
        label={boast.label}
        shown={boast.show(yarn.size(boast))}
        change={previous.map(it => yarn.size(boast) - it.size(boast))}
      />
    }
    <Figure
      label="applause"
      shown={score(applause(yarn))}
      change={previous.map(it => applause(yarn) - applause(it))}
    />
  </dl>
}

view Figure(label: Str, shown: Str, change: Int?) {
  <div>
    <dt>{label}</dt>
    <dd class="figure">{shown}</dd>
    match change {
      some(0) => <dd class="change">"same as last year"</dd>
      some(more) if more > 0 => <dd class="change up">"up {more.with_commas()} on last year"</dd>
      some(less) => <dd class="change">"down {(-less).with_commas()} on last year"</dd>
      none => {}
    }
  </div>
}

view Actions(year: Int, yarn: Tale) {
  action copy_yarn() {
    skip if running

    if await Clipboard.write("{headline(yarn)} ({year})\n\n{plain_text(yarn)}") {
      toasts.show("The yarn is copied. Go and tell someone.", kind: :success)
    } else {
      toasts.show("This browser wouldn’t copy it.", kind: :error)
    }
  }

  <div class="actions">
    <button on.click={copy_yarn()}><Icon name={icons.clipboard}/>"Copy the yarn"</button>
    <button class="primary" on.click={front_page.return_to_hall()}>
      "On to the contest of {save.club.year()}"
    </button>
  </div>
}

// Zoomable draws these. Quick presses of them all count, since shield.stet lets them by.
pub const zoom_buttons = ".zoomable-buttons button"

view Story(chapter: Chapter, yarn: Tale, previous: Tale?) {
  <article>
    <Zoomable class="plate" label={chapter_title(chapter.boast)}>
      <Picture tale={yarn} shot={Shot.of_plate(chapter.boast, yarn)} record={previous}/>
    </Zoomable>
    <h3>{chapter_title(chapter.boast)}</h3>
    <Prose passages={chapter.passages}/>
  </article>
}
