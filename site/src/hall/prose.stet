// A chapter of a yarn, as a paragraph.
import ../words/yarn { Chapter }

pub view Prose(chapter: Chapter) {
  <p class="prose">
    for i, passage in chapter.passages key i {
      match passage {
        :heckle(words) => <i>"{words} "</i>
        :said(said) => {
          "{said.before}"
          if said.is_struck {
            <del>{said.figure}</del>
          } else if not said.figure.is_empty() {
            <b>{said.figure}</b>
          }
          "{said.after} "
        }
      }
    }
  </p>
}
