import icons { Icon }
import widgets/dialog
import widgets/toasts
import ./evening
import ./front_page
import ./gazette/gazette { Gazette }
import ./gazette/record_book { RecordBook }
import ./hall/bench { Bench }
import ./hall/choice { Choice }
import ./hall/lectern { Lectern }
import ./hall/minutes { Ledger, YarnSoFar }
import ./hall/notice { NoticeOf }
import ./hall/shield { Shield }
import ./hall/stage { Stage }
import ./rules/applause { applause, ribbons }
import ./rules/club { Club }
import ./saving/keepsake
import ./saving/save
import ./words/score { score }

// Whatever is saved goes through `save.apply`, which makes one of the club's own changes. The
// only other write keeps a text aside, and replaces nothing.
claim never uses Storage.set except [save.apply, keepsake.keep]

// Starting over is the one way to lose a stated measurement without retracting it.
claim before evening.start_over(_) { dialog.confirm returned true }
claim before Club.start_over(_) { dialog.confirm returned true }

view Page() {
  <div class="light hall">
    <Banner/>
    <NoticeOf trouble={:bad_save}/>
    <NoticeOf trouble={:earlier_tales}/>
    if front_page.open is some((year, yarn)) {
      <NoticeOf trouble={:unsaved_change}/>
      <Gazette year={year} yarn={yarn} key={year}/>
    } else {
      <Contest/>
    }
    <dialog.ConfirmDialog/>
    <toasts.ToastList/>
    <Shield/>
  </div>
}

view Contest() {
  live has_minutes = evening.tale.is_sequel() or not evening.tale.moves.is_empty()

  <main class="contest">
    <Stage/>
    <Lectern/>
    <div class="sidelines">
      <NoticeOf trouble={:unsaved_change}/>
      if save.club.offered_sequel() is some(sequel) { <Choice sequel={sequel}/> }
      <Bench/>
      if @has_minutes { <Ledger/> }
    </div>
    if @has_minutes { <YarnSoFar/> }
  </main>
}

view Banner() {
  live year = front_page.open?.0 else save.club.year()

  <header class="banner">
    <hgroup>
      <h1>"It Was " <em>"This"</em> " Big"</h1>
      <p>"The Lake Perhaps Liars’ Contest of {@year}"</p>
    </hgroup>
    if front_page.open is none { <Scores/> }
    <Tools/>
  </header>
}

view Scores() {
  <dl class="scores">
    <div><dt>"Applause"</dt><dd id="applause">{score(applause(evening.tale))}</dd></div>
    if evening.tale.is_sequel() {
      <div><dt>"Ribbons"</dt><dd id="ribbons">"{ribbons(evening.tale).size}"</dd></div>
    }
    <div>
      <dt>"Last year"</dt><dd id="to-beat">{score(applause(save.club.record()))}</dd>
    </div>
  </dl>
}

view Tools() {
  var is_book_open = false

  action ask_to_start_over() {
    skip if running

    // Another tab may move the club on while the question is open.
    asked_about = copy save.club
    if await dialog.confirm(
      "Start this tale over?",
      detail: "The room will forget all that you’ve said tonight. The record book stays.",
      accept: "Throw it away",
      decline: "Keep telling it",
      is_destructive: true,
    ) {
      evening.start_over(asked_about)
    }
  }

  <div class="tools">
    <button class="plain" on.click={@is_book_open = true}>
      <Icon name={icons.book_open}/><span>"Record book"</span>
    </button>
    if front_page.open is none {
      <button class="plain" disabled={evening.tale.moves.is_empty()} on.click={ask_to_start_over()}>
        <Icon name={icons.rotate_ccw}/><span>"Start over"</span>
      </button>
    }
  </div>
  if @is_book_open { <RecordBook on.close={@is_book_open = false}/> }
}
