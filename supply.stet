// The spans of levels that some placement can really bring to one point in the network.
//
// Down a long line there can be more of them at every site, so neither a link nor a site may go
// through them all. They're measured from the span with no boosters, which a link moves and widens
// just as it does them. A site adds a small part, and as in a tally, only parts of about the same
// size are merged. Branches share the parts that they have in common.

import ./frontier { least_of, total_of }
import ./network { Booster, Range }
import ./reach { Reach, Spread, is_bounded, max_level }
import ./spans { Spans }

// `plain` is the levels with no boosters, and the parts hold what the boosters above can add to its
// lowest level and its spread.
pub type Supply { pub readonly plain: Range, parts: List<Frozen<Spans>> }
  claim is_bounded(@plain)
  claim every part in @parts { has_offsets(part) }

const any_gain = Range.between(-2 * max_level, 2 * max_level)

spec fn has_offsets(part: Spans) -> Bool {
  every gain: Int {
    -2 * max_level <= (part.spread(gain) else 0) <= 2 * max_level
  }
}

spec fn narrowest_in(parts: [Frozen<Spans>], gain: Int) -> Int? {
  last = parts.last() else return none
  least_of(narrowest_in(parts[..parts.size - 1], gain), last.spread(gain))
}

// The spread of the narrowest span that starts at this level, if any does.
pub spec fn Supply.spread(self, level: Int) -> Int? {
  total_of(narrowest_in(@parts, level - @plain.low), @plain.high - @plain.low)
}

pub fn Supply.of(source: Range) -> Supply {
  proved require is_bounded(source)

  Supply { plain: source, parts: [Frozen.of(Spans.of(0, 0))] }
}

// Some span lies in the window.
pub fn Supply.has_any_in(self, window: Range) -> Bool {
  proved require is_bounded(window)

  @parts.any(part => part.has_any_in(window, -@plain.low, @plain_spread()))
}

// The spans at the other end of a link.
pub fn Supply.after_link(self, loss: Range) -> Supply {
  Supply {
    plain: Range { low: @plain.low - loss.high, high: @plain.high - loss.low },
    parts: @parts,
  }
}

// Adds all that the boosters could make of these spans, at a site that has this reach.
pub fn Supply.boost(edit self, catalog: [Booster], reach: Reach) {
  var outputs = Spans.empty()
  for booster in catalog { outputs = outputs.union(@outputs_of(booster, reach)) }

  @add(outputs)
}

fn Supply.outputs_of(self, booster: Booster, reach: Reach) -> Spans {
  input = reach.arriving.overlap(booster.input) else return Spans.empty()
  tolerance = booster.output_spread(0)
  output = Range { low: booster.output(input.low), high: booster.output(input.high) + tolerance }
  match booster.effect {
    :adds(gain) => @through(output, -gain, tolerance)
    :sets(level) => if @has_any_in(input) { Spans.of(level, tolerance) } else { Spans.empty() }
  }
}

// The spans that lie in `window`, once each is lowered by `change` and its spread grows by
// `growth`.
fn Supply.through(self, window: Range, change: Int, growth: Spread) -> Spans {
  var spans = Spans.empty()
  for part in @parts {
    spans = spans.union(part.through(window, change - @plain.low, growth + @plain_spread()))
  }

  spans
}

fn Supply.add(edit self, spans: Spans) {
  var part = spans.through(any_gain, @plain.low, -@plain_spread())
  while @parts.last() is some(last) and last.size() <= 2 * part.size() {
    decreases @parts.size

    popped = @parts.pop() else panic("there's a last part")
    part = popped.into_owned().union(part)
  }

  @parts.push(Frozen.of(part))
}

fn Supply.plain_spread(self) -> Int { @plain.high - @plain.low }
