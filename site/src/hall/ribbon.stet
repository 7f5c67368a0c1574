// The ribbons that a sequel wins for beating last year's boasts.
import icons { Icon }
import ../evening
import ../rules/applause { has_ribbon, ribbon_cheer }
import ../rules/measures { Measure }

pub view Ribbon(words: Str) {
  <mark class="ribbon"><Icon name={icons.award}/>{words}</mark>
}

// What the size on the tape would do for this boast's ribbon.
pub view Prospect(boast: Measure, to_beat: Int) {
  <p class="prospect" aria-live="polite">
    match (has_ribbon(boast, evening.tale), has_ribbon(boast, evening.imagined)) {
      (false, true) => <Ribbon words="That wins a ribbon, worth {ribbon_cheer}."/>
      (true, true) => <Ribbon words="That keeps its ribbon."/>
      (true, false) => <b>"That loses its ribbon, worth {ribbon_cheer}."</b>
      (false, false) if to_beat == boast.most => "No ribbon: last year’s took the whole tape."
      (false, false) => "Beat last year’s {boast.show(to_beat)} for a ribbon."
    }
  </p>
}
