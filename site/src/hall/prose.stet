// A chapter or the prologue of a yarn, as a paragraph.
import ../words/yarn { Passage }

pub view Prose(passages: [Passage]) {
  <p class="prose">
    for i, passage in passages key i {
      match passage {
        :heckle(words) => <i>"{words} "</i>
        :said(said) => {
          "{said.before}"
          if said.is_struck {
            <del>{said.figure}</del>
          } else if not said.figure.is_empty() {
            <b>{said.figure}</b>
          }
          "{said.after} "
        }
      }
    }
  </p>
}
