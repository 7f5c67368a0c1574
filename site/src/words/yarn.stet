// Turns a tale's moves into a story.
import ../rules/measures { Measure, boasts, heirlooms }
import ../rules/objections { Objection }
import ../rules/sums { challenge }
import ../rules/tale { Move, Tale }
import ./teller { chapter_title, excuse, growth, prologue_title, recollection, retraction, wording }

// A sentence, with the figure that it gives if it has one. A figure that was retracted later is
// struck out, and stays in the story.
pub data Said { before: Text, figure: Text = "", after: Text = "", is_struck: Bool = false }

pub type Passage = heckle(Text) | said(Said)

pub data Chapter { key boast: Measure, passages: List<Passage> = [] }

table heckle(objection: Objection) -> Str {
  :cargo    => "asked how the boat stayed up."
  :keel     => "asked where I got the keel."
  :rings    => "asked when such a tree found time to grow."
  :frying   => "asked what I fried it in."
  :lard     => "asked what I greased the pan with."
  :hauling  => "asked how I got the thing home."
  :wading   => "asked how I found the ox, with the snow over her horn tips."
  :roof     => "asked why the barn was still standing."
  :posts    => "asked what I framed the barn with."
  :daylight => "asked how I beat the dark."
  :fodder   => "asked what the ox ate."
  :toppling => "asked what held the flapjacks up."
  :helpings => "asked who went hungry."
  :census   => "asked where all those guests came from."
}

// A sequel opens with what it inherited, and then whatever was retracted before the fish.
pub fn prologue(tale: Tale) -> List<Passage> {
  var sentences: List<Said> = [Said { before: "You’ll remember what I swore to last year." }]
  sentences.extend(heirlooms.filter_map(prop => recalled(prop, tale)))
  labels = tale.inherited_explanations().map(it => it.label)
  if not labels.is_empty() {
    sentences.push(Said { before: "What I explained still stands: {labels.join(", ")}." })
  }

  if sentences.size == 1 {
    sentences.push(Said { before: "It left me no props and no explanations." })
  }

  for index, move in tale.moves {
    if move is not :retract(_) { break }
    sentences.push(sentence(move, tale.rewound(index), tale.moves[index + 1..]))
  }

  sentences.map(it => Passage.said(it))
}

// Last year's size was still true of last year if the prop has grown, whatever was retracted after.
fn recalled(prop: Measure, tale: Tale) -> Said? {
  size = try tale.inherited(prop)
  (before, after) = recollection(prop)
  is_struck = tale.moves.first_where(it => it.size_of(prop) is not none) is some(:retract(_))
  Said { before, figure: prop.show(size), after, is_struck }
}

pub fn chapters(tale: Tale) -> List<Chapter> {
  var written = List<Chapter>(), last_raised: Objection? = none
  for index, move in tale.moves {
    if move is :state(given) and boasts.has(given.measure) {
      written.push(Chapter { boast: given.measure })
    }

    if written.is_empty() { continue }
    edit passages = written[written.size - 1].passages

    // A challenge that takes several moves to answer is only written down once.
    raised = challenge(tale.rewound(index))?.objection
    if raised != last_raised and raised is some(objection) {
      passages.push(:heckle("{objection.listener.called} {heckle(objection)}"))
    }

    last_raised = raised
    passages.push(:said(sentence(move, tale.rewound(index), tale.moves[index + 1..])))
  }

  written
}

fn sentence(move: Move, so_far: Tale, later: [Move]) -> Said {
  match move {
    :explain(explanation) => Said { before: excuse(explanation) }
    :state(given) | :retract(given) => {
      (before, after) = lead_in(given.measure, so_far, move is :retract(_))
      is_struck = later.any(it => it.size_of(given.measure) is not none)
      Said { before, figure: given.measure.show(given.size), after, is_struck }
    }
  }
}

// The words round the next figure for a measure. A second figure in one tale can only be a
// retraction, but an inherited prop may have grown instead.
pub fn lead_in(measure: Measure, tale: Tale, is_retraction: Bool) -> (Text, Text) {
  if tale.stated(measure) is some(size) { return retraction(measure, size) }
  if tale.inherited(measure) is some(size) {
    return if is_retraction { retraction(measure, size) } else { growth(measure, size) }
  }

  (before, after) = wording(measure)
  (before, after)
}

pub fn plain_text(tale: Tale) -> Text {
  var sections = chapters(tale).map(it => section_text(chapter_title(it.boast), it.passages))
  if tale.is_sequel() {
    sections.insert(0, section_text(prologue_title, prologue(tale)))
  }

  sections.join("\n\n")
}

fn section_text(title: Str, passages: [Passage]) -> Text {
  "{title}\n{passages.map(passage_text).join(" ")}"
}

fn passage_text(passage: Passage) -> Text {
  match passage {
    :heckle(words) => words
    :said(said) => said.before + said.figure + said.after
  }
}
