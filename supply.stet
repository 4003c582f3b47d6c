// The spans of levels that some placement can really bring to one point in the network.
//
// Down a long line there can be more of them at every site, so neither a link nor a site may go
// through them all. They're measured from the span with no boosters, which a link moves and widens
// just as it does them. A site adds a small part, and as in a tally, only parts of about the same
// size are merged. Branches share the parts that they have in common, and only one of them goes on
// merging those, or each arm of a hub could make its own copy of the same large merge.

import ./frontier { is_cheaper, least_of, total_of }
import ./network { Booster, Range }
import ./reach { Reach, Spread, covers, covers_booster, is_bounded, max_level }
import ./rules { Span, tolerance_of }
import ./spans { Spans, fitting }

// `plain` is the levels with no boosters, not even fitted ones, and the parts hold what the
// boosters above can add to its lowest level and its spread. The first `borrowed` of them are
// another branch's to merge.
pub type Supply { pub readonly plain: Range, parts: List<Frozen<Spans>>, borrowed: Size = 0 }
  claim is_bounded(@plain)
  claim every part in @parts { has_offsets(part) }

const any_gain = Range.between(-2 * max_level, 2 * max_level)

spec fn has_offsets(part: Spans) -> Bool {
  every gain: Int {
    -2 * max_level <= (part.spread(gain) else 0) <= 2 * max_level
  }
}

spec fn narrowest_in(parts: [Frozen<Spans>], gain: Int) -> Int? {
  claim result is none or any part in parts { result == part.spread(gain) }
  claim every part in parts { not is_cheaper(part.spread(gain), result) }

  last = parts.last() else return none
  least_of(narrowest_in(parts[..parts.size - 1], gain), last.spread(gain))
}

// The spread of the narrowest span that starts at this level, if any does.
pub spec fn Supply.spread(self, level: Int) -> Int? {
  claim result is none or -3 * max_level <= level <= 3 * max_level

  total_of(narrowest_in(@parts, level - @plain.low), @plain.high - @plain.low)
}

// The same for the spans that a booster can put out, if it's given one that it works at.
pub spec fn Supply.output_spread(self, booster: Booster, output: Int) -> Int? {
  kept = match booster.effect {
    :adds(gain) => fitting(@spread(output - gain), output - gain, booster.input)
    :sets(level) => if output == level and @can_fit(booster.input) { some(0) } else { none }
  }

  total_of(kept, tolerance_of(booster))
}

pub spec fn Supply.can_fit(self, window: Range) -> Bool {
  any level: Int { fitting(@spread(level), level, window) is not none }
}

// The same for all of these models together.
pub spec fn Supply.boosted_spread(self, catalog: [Booster], output: Int) -> Int? {
  claim result is none or any booster in catalog { result == @output_spread(booster, output) }
  claim every booster in catalog { not is_cheaper(@output_spread(booster, output), result) }

  last = catalog.last() else return none
  least_of(@boosted_spread(catalog[..catalog.size - 1], output), @output_spread(last, output))
}

pub spec fn Supply.is_within(self, bounds: Range) -> Bool {
  every level: Int {
    if @spread(level) is some(spread) { bounds.low <= level <= level + spread <= bounds.high }
  }
}

pub fn Supply.of(source: Range) -> Supply {
  proved require is_bounded(source)
  claim result.plain == source
  claim every span: Span {
    result.spread(span.low) == if span.low == source.low { source.high - source.low } else { none }
  }

  Supply { plain: source, parts: [Frozen.of(Spans.of(0, 0))] }
}

// Some span lies in the window.
pub fn Supply.has_any_in(self, window: Range) -> Bool {
  proved require is_bounded(window)
  claim never panics
  claim result == @can_fit(window)

  @parts.any(part => part.has_any_in(window, -@plain.low, @plain_spread()))
}

// The spans at the other end of a link. Of the links that leave a node, all but one are side links.
pub fn Supply.after_link(self, loss: Range, is_side: Bool = false) -> Supply {
  proved require -max_level <= @plain.low - loss.high and @plain.high - loss.low <= max_level
  claim never panics
  claim result.plain.low == @plain.low - loss.high and result.plain.high == @plain.high - loss.low
  claim every span: Span {
    result.spread(span.low) == total_of(@spread(span.low + loss.high), loss.high - loss.low)
  }

  Supply {
    plain: Range { low: @plain.low - loss.high, high: @plain.high - loss.low },
    parts: @parts,
    borrowed: if is_side { @parts.size } else { @borrowed },
  }
}

// Adds all that the boosters could make of these spans, at a site that has this reach.
pub fn Supply.boost(edit self, catalog: [Booster], reach: Reach) {
  proved require covers(reach, true, catalog) and @is_within(reach.arriving)
  claim never panics
  claim @plain == old @plain
  claim every level: Int {
    @spread(level) == least_of((old self).spread(level), (old self).boosted_spread(catalog, level))
  }

  var outputs = Spans.empty()
  for count, booster in catalog {
    invariant every level: Int {
      outputs.spread(level) == @boosted_spread(catalog[..count], level)
    }

    outputs = outputs.union(@outputs_of(booster, reach))
  }

  @add(outputs)
}

// Leaves just what a fitted booster makes of these spans, at a node that has this reach.
pub fn Supply.pass_through(edit self, fitted: Booster, reach: Reach) {
  proved require covers(reach, false, []) and covers_booster(reach, fitted)
  proved require @is_within(reach.arriving)
  claim never panics
  claim @plain == old @plain
  claim every level: Int { @spread(level) == (old self).output_spread(fitted, level) }

  outputs = @outputs_of(fitted, reach)
  @parts.clear()
  @borrowed = 0
  @add(outputs)
}

spec fn are_bounded(spans: Spans) -> Bool {
  every level: Int {
    if spans.spread(level) is some(spread) { -max_level <= level <= level + spread <= max_level }
  }
}

fn Supply.outputs_of(self, booster: Booster, reach: Reach) -> Spans {
  proved require covers(reach, false, []) and covers_booster(reach, booster)
  proved require @is_within(reach.arriving)
  claim never panics
  claim every level: Int { result.spread(level) == @output_spread(booster, level) }
  claim are_bounded(result)

  input = reach.arriving.overlap(booster.input) else return Spans.empty()
  tolerance = booster.output_spread(0)
  output = Range { low: booster.output(input.low), high: booster.output(input.high) + tolerance }
  match booster.effect {
    :adds(gain) => @through(output, -gain, tolerance)
    :sets(level) => if @has_any_in(input) { Spans.of(level, tolerance) } else { Spans.empty() }
  }
}

// The spans that lie in `window`, once each is lowered by `change` and its spread grows by
// `growth`.
fn Supply.through(self, window: Range, change: Int, growth: Spread) -> Spans {
  proved require is_bounded(window) and -2 * max_level <= change <= 2 * max_level
  claim never panics
  claim every level: Int {
    result.spread(level) == fitting(total_of(@spread(level + change), growth), level, window)
  }

  var spans = Spans.empty()
  for count, part in @parts {
    invariant every level: Int {
      extra = narrowest_in(@parts[..count], level + change - @plain.low)
      spans.spread(level)
        == fitting(total_of(extra, growth + @plain.high - @plain.low), level, window)
    }

    spans = spans.union(part.through(window, change - @plain.low, growth + @plain_spread()))
  }

  spans
}

fn Supply.add(edit self, spans: Spans) {
  proved require are_bounded(spans)
  claim never panics
  claim @plain == old @plain
  claim every level: Int {
    @spread(level) == least_of((old self).spread(level), spans.spread(level))
  }

  var part = spans.through(any_gain, @plain.low, -@plain_spread())
  spec added = part
  added_size = part.size()
  while @parts.last() is some(last) and last.size() <= 2 * part.size() {
    decreases @parts.size
    invariant every gain: Int {
      least_of(narrowest_in(@parts, gain), part.spread(gain))
        == least_of(narrowest_in(old @parts, gain), added.spread(gain))
    }

    // A borrowed part is only merged if that's no more work than this site has already done.
    if @parts.size <= @borrowed and last.size() > 2 * added_size { break }
    popped = @parts.pop() else panic("there's a last part")
    @borrowed = min(@borrowed, @parts.size)
    part = popped.into_owned().union(part)
  }

  @parts.push(Frozen.of(part))
}

fn Supply.plain_spread(self) -> Int { @plain.high - @plain.low }
