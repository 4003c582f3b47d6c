// Which booster a node should have, for each span of levels that could arrive there.
//
// The way down needs nothing else, so a frontier can be dropped as soon as it's been carried up.
// That saves a lot of memory, since the cost changes at far more levels than the choice does.

import ./frontier { is_in_any }
import ./network { Range }
import ./reach { Spread }

// For the spans that start at these levels and have this spread, the booster at this position in
// the catalog beats all the choices before it.
data Win { levels: Range, spread: Spread, booster: Size }

// A later win overrides an earlier one. Where there's none, the node is best left empty.
pub type Choices { wins: List<Win> }

spec fn choice_in(wins: [Win], level: Int, spread: Int) -> Size? {
  last = wins.last() else return none
  if last.spread == spread and last.levels.low <= level <= last.levels.high {
    last.booster
  } else {
    choice_in(wins[..wins.size - 1], level, spread)
  }
}

pub spec fn Choices.choice(self, level: Int, spread: Int) -> Size? {
  choice_in(@wins, level, spread)
}

pub fn Choices.empty() -> Choices {
  claim every level: Int, spread: Spread { result.choice(level, spread) is none }

  Choices { wins: [] }
}

// Chooses this booster for one spread, at the levels in these ranges, in place of whatever was
// chosen there.
pub fn Choices.prefer(edit self, booster: Size, ranges: [Range], spread: Spread) {
  claim every level: Int, other: Spread {
    @choice(level, other)
      == if other == spread and is_in_any(level, ranges) {
        booster
      } else {
        (old self).choice(level, other)
      }
  }

  for levels in ranges { @wins.push(Win { levels, spread, booster }) }
}

pub fn Choices.choice_at(self, level: Int, spread: Spread) -> Size? {
  claim result == @choice(level, spread)

  for win in reverse @wins {
    if win.spread == spread and win.levels.has(level) { return win.booster }
  }

  none
}
