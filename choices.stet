// Which booster a node should have, for each level that could arrive there.
//
// The way down needs nothing else, so a frontier can be dropped as soon as it's been carried up.
// That saves a lot of memory, since the cost changes at far more levels than the choice does.

import ./frontier { is_in_any }
import ./network { Range }

// At these levels, the booster at this position in the catalog beats all the choices before it.
data Win { levels: Range, booster: Size }

// A later win overrides an earlier one. Where there's none, the node is best left empty.
pub type Choices { wins: List<Win> }

spec fn choice_in(wins: [Win], level: Int) -> Size? {
  last = wins.last() else return none
  if last.levels.low <= level <= last.levels.high {
    last.booster
  } else {
    choice_in(wins[..wins.size - 1], level)
  }
}

pub spec fn Choices.choice(self, level: Int) -> Size? { choice_in(@wins, level) }

pub fn Choices.empty() -> Choices {
  claim every level: Int { result.choice(level) is none }

  Choices { wins: [] }
}

// Chooses this booster at the levels in these ranges, in place of whatever was chosen there.
pub fn Choices.prefer(edit self, booster: Size, ranges: [Range]) {
  claim every level: Int {
    @choice(level) == if is_in_any(level, ranges) { booster } else { (old self).choice(level) }
  }

  for levels in ranges { @wins.push(Win { levels, booster }) }
}

pub fn Choices.choice_at(self, level: Int) -> Size? {
  claim result == @choice(level)

  for win in reverse @wins {
    if win.levels.has(level) { return win.booster }
  }

  none
}
