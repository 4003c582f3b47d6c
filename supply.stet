// The levels that some placement can really bring to one point in the network.
//
// Down a long line there can be more of them at every site, so neither a link nor a site may go
// through them all. They're kept as gains over the level with no boosters, which a link leaves
// alone. A site adds a small part, and as in a tally, only parts of about the same size are merged.
// Branches share the parts that they have in common.

import ./levels { Levels }
import ./network { Booster, Range }
import ./reach { Reach, covers, covers_booster, max_level }
import ./rules { boosted, is_within }

// `plain` is the level with no boosters, and the parts hold what the boosters above can add to it.
pub type Supply { plain: Int, parts: List<Frozen<Levels>> }
  claim has_gain(@parts, 0)
  claim every gain: Int {
    if has_gain(@parts, gain) { -max_level <= @plain + gain <= max_level }
  }

const any_gain = Range.between(-2 * max_level, 2 * max_level)

spec fn has_gain(parts: [Frozen<Levels>], gain: Int) -> Bool {
  any part in parts { part.has(gain) }
}

pub spec fn Supply.has(self, level: Int) -> Bool { has_gain(@parts, level - @plain) }

// The booster works at one of these levels, and turns it into `output`.
pub spec fn Supply.can_give(self, booster: Booster, output: Int) -> Bool {
  any level: Int {
    @has(level) and is_within(level, booster.input) and boosted(booster, level) == output
  }
}

pub fn Supply.of(source_level: Int) -> Supply {
  proved require -max_level <= source_level <= max_level
  claim every level: Int { result.has(level) == (level == source_level) }

  Supply { plain: source_level, parts: [Frozen.of(Levels.of(Range.between(0, 0)))] }
}

pub fn Supply.meets(self, levels: Levels) -> Bool {
  claim never panics
  claim result == any level: Int { @has(level) and levels.has(level) }

  gains = levels.through(any_gain, @plain)
  @parts.any(part => part.meets(gains))
}

// The levels at the other end of a link.
pub fn Supply.after_link(self, loss: Int) -> Supply {
  proved require every level: Int {
    if @has(level) { -max_level <= level - loss <= max_level }
  }

  claim never panics
  claim every level: Int { result.has(level) == @has(level + loss) }

  Supply { plain: @plain - loss, parts: @parts }
}

// Adds all that the boosters could make of these levels, at a site that has this reach.
pub fn Supply.boost(edit self, catalog: [Booster], reach: Reach) {
  proved require covers(reach, true, catalog)
  proved require every level: Int {
    if @has(level) { is_within(level, reach.arriving) }
  }

  claim never panics
  claim every level: Int {
    @has(level)
      == ((old self).has(level) or any booster in catalog { (old self).can_give(booster, level) })
  }

  var outputs = Levels.empty()
  for count, booster in catalog {
    invariant every level: Int {
      outputs.has(level) == any model in catalog[..count] { @can_give(model, level) }
    }

    outputs = outputs.union(@outputs_of(booster, reach))
  }

  @add(outputs)
}

fn Supply.outputs_of(self, booster: Booster, reach: Reach) -> Levels {
  proved require covers(reach, false, []) and covers_booster(reach, booster)
  proved require every level: Int {
    if @has(level) { is_within(level, reach.arriving) }
  }

  claim never panics
  claim every level: Int { result.has(level) == @can_give(booster, level) }
  claim every level: Int {
    if result.has(level) { is_within(level, reach.leaving) }
  }

  input = reach.arriving.overlap(booster.input) else return Levels.empty()
  output = Range { low: booster.output(input.low), high: booster.output(input.high) }
  match booster.effect {
    :adds(gain) => @through(output, -gain)
    :sets(_) => if @meets(Levels.of(input)) { Levels.of(output) } else { Levels.empty() }
  }
}

// The levels in `window` that are in this supply once `change` is added to them.
fn Supply.through(self, window: Range, change: Int) -> Levels {
  proved require -max_level <= window.low and window.high <= max_level
  proved require -2 * max_level <= change <= 2 * max_level
  claim never panics
  claim every level: Int {
    result.has(level) == (window.has(level) and @has(level + change))
  }

  var levels = Levels.empty()
  for part in @parts { levels = levels.union(part.through(window, change - @plain)) }
  levels
}

fn Supply.add(edit self, levels: Levels) {
  proved require every level: Int {
    if levels.has(level) { -max_level <= level <= max_level }
  }

  claim never panics
  claim every level: Int { @has(level) == ((old self).has(level) or levels.has(level)) }

  var part = levels.through(any_gain, @plain)
  while @parts.last() is some(last) and last.size() <= 2 * part.size() {
    decreases @parts.size

    part = last.union(part)
    _ = @parts.pop()
  }

  @parts.push(Frozen.of(part))
}
