import widgets/toasts
import ./evening
import ./gazette/gazette { Gazette }
import ./hall/bench { Bench }
import ./hall/lectern { Lectern }
import ./hall/minutes { Ledger, YarnSoFar }
import ./picture/picture { Picture }
import ./picture/shots { Shot }
import ./rules/applause { applause }

view Page() {
  <div class="light hall">
    <Banner/>
    if evening.open_year is some(year) and evening.club.yarn_of(year) is some(yarn) {
      <Gazette year={year} yarn={yarn} key={year}/>
    } else {
      <Contest/>
    }
    <toasts.ToastList/>
  </div>
}

view Contest() {
  <main class="contest">
    <Stage/>
    <Bench/>
    <Lectern/>
    if not evening.tale.moves.is_empty() {
      <Ledger/>
      <YarnSoFar/>
    }
  </main>
}

view Banner() {
  <header class="banner">
    <hgroup>
      <h1>"It Was " <em>"This"</em> " Big"</h1>
      <p>"The Lake Perhaps Liars’ Contest of {evening.club.year()}"</p>
    </hgroup>
    <dl class="scores">
      <div><dt>"Applause"</dt><dd id="applause">{applause(evening.tale).with_commas()}</dd></div>
      <div>
        <dt>"Last year"</dt><dd id="to-beat">{applause(evening.club.record()).with_commas()}</dd>
      </div>
    </dl>
  </header>
}

view Stage() {
  live objection = evening.challenged?.objection
  live shot = match (evening.on_tape, @objection) {
    (some(measure), _) => Shot.of_pull(measure, @objection)
    (none, some(raised)) => Shot.of_objection(raised)
    (none, none) => Shot.of_objection(:helpings)
  }

  <div class="stage">
    <Picture tale={evening.imagined} shot={@shot} record={evening.club.record()}/>
  </div>
}
