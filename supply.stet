// The spans of levels that some placement can really bring to one point in the network.
//
// Down a long line there can be more of them at every site, so neither a link nor a site may go
// through them all. They're measured from the span with no boosters, which a link moves and widens
// just as it does them. A site adds a small part, and as in a tally, only parts of about the same
// size are merged. Branches share the parts that they have in common, and only one of them goes on
// merging those, or each arm of a hub could make its own copy of the same large merge.
//
// A model with no lowest input works on nearly all of them. But what it made of a span at the last
// site is still there, so it's only tried on those that are new, or have come into its working
// range.

import ./network { Booster, Range }
import ./reach {
  Reach, Spread, covers_booster, covers_catalog, is_bounded, is_within_limits, max_level,
}
import ./rules { Span, lies_in, tolerance_of }
import ./spans { Spans, capped, fitting, is_at_most, is_narrower, narrower_of, widened_by }

// `plain` is the levels with no boosters, not even fitted ones, and the parts hold what the
// boosters above can add to its lowest level and its spread. The first `borrowed` of them are
// another branch's to merge.
//
// `last_site` says what was new at the nearest site above, so that the next one can try its models
// on just those spans. It's none until there has been a site, and again after a fitted booster,
// which replaces every span. The next site then tries them all.
pub type Supply {
  pub readonly plain: Range,
  parts: List<Frozen<Spans>>,
  borrowed: Size = 0,
  last_site: Frozen<Site>? = none,
}
  claim is_bounded(@plain)
  claim every part in @parts { has_offsets(part) }
  claim if @last_site is some(site) { site.plain.high - site.plain.low <= @plain.high - @plain.low }

// What `plain` was at a site above, and the part that the site added, which no model was tried on.
type Site { plain: Range, fresh: Spans }
  claim is_bounded(@plain) and has_offsets(@fresh)

const any_gain = Range.between(-2 * max_level, 2 * max_level)

spec fn has_offsets(part: Spans) -> Bool {
  every gain: Int {
    -2 * max_level <= (part.spread(gain) else 0) <= 2 * max_level
  }
}

spec fn narrowest_in(parts: [Frozen<Spans>], gain: Int) -> Int? {
  claim result is none or any part in parts { result == part.spread(gain) }
  claim every part in parts { not is_narrower(part.spread(gain), result) }

  last = parts.last() else return none
  narrower_of(narrowest_in(parts[..parts.size - 1], gain), last.spread(gain))
}

// The spread of the narrowest span that starts at this level, if any does.
pub spec fn Supply.spread(self, level: Int) -> Int? {
  claim result is none or -3 * max_level <= level <= 3 * max_level

  widened_by(narrowest_in(@parts, level - @plain.low), @plain.high - @plain.low)
}

// The same for the spans that a booster can put out, if it's given one that it works at.
pub spec fn Supply.output_spread(self, booster: Booster, output: Int) -> Int? {
  kept = match booster.effect {
    :adds(gain) => fitting(@spread(output - gain), output - gain, booster.input)
    :sets(level) => if output == level and @can_fit(booster.input) { some(0) } else { none }
  }

  widened_by(kept, tolerance_of(booster))
}

pub spec fn Supply.can_fit(self, window: Range) -> Bool {
  any level: Int { fitting(@spread(level), level, window) is not none }
}

// The same for all of these models together.
pub spec fn Supply.boosted_spread(self, catalog: [Booster], output: Int) -> Int? {
  claim result is none or any booster in catalog { result == @output_spread(booster, output) }
  claim every booster in catalog { not is_narrower(@output_spread(booster, output), result) }

  last = catalog.last() else return none
  narrower_of(@boosted_spread(catalog[..catalog.size - 1], output), @output_spread(last, output))
}

pub spec fn Supply.is_within(self, bounds: Range) -> Bool {
  every level: Int {
    if @spread(level) is some(spread) { bounds.low <= level <= level + spread <= bounds.high }
  }
}

// Of what the models could add to the spans that reached the last site, it has all that's no wider
// than `widest`.
pub spec fn Supply.is_boosted(self, catalog: [Booster], widest: Int) -> Bool {
  site = @last_site else return true
  has_fresh(@parts, site.value)
    and every booster in catalog { has_outputs(@parts, site.value, booster, widest) }
}

spec fn has_fresh(parts: [Frozen<Spans>], site: Site) -> Bool {
  every gain: Int {
    not is_narrower(site.fresh.spread(gain), narrowest_in(parts, gain))
  }
}

spec fn has_outputs(parts: [Frozen<Spans>], site: Site, booster: Booster, widest: Int) -> Bool {
  every gain: Int { has_output(parts, site, booster, widest, gain) }
}

spec fn has_output(
  parts: [Frozen<Spans>],
  site: Site,
  booster: Booster,
  widest: Int,
  gain: Int,
) -> Bool {
  :adds(amount) = booster.effect else return true
  extra = narrowest_in(parts, gain) else return true
  span = Span { low: site.plain.low + gain, spread: site.plain.high - site.plain.low + extra }
  site.fresh.spread(gain) == extra
    or not lies_in(span, booster.input)
    or span.spread + tolerance_of(booster) > widest
    or is_at_most(narrowest_in(parts, gain + amount), extra + tolerance_of(booster))
}

// It has passed no site since the source or a fitted booster, so it `is_boosted` for any catalog.
pub spec fn Supply.is_new(self) -> Bool { @last_site is none }

// Only the plain span has changed, which leaves `is_boosted` as it was.
pub spec fn Supply.is_moved(self, before: Supply) -> Bool {
  identical(@parts, before.parts) and identical(@last_site, before.last_site)
}

pub fn Supply.of(source: Range) -> Supply {
  proved require is_bounded(source)
  claim result.plain == source and result.is_new()
  claim every span: Span {
    result.spread(span.low) == if span.low == source.low { source.high - source.low } else { none }
  }

  Supply { plain: source, parts: [Frozen.of(Spans.of(0, 0))] }
}

// Some span lies in the window.
pub fn Supply.has_any_in(self, window: Range) -> Bool {
  proved require is_bounded(window)
  claim never panics
  claim result == @can_fit(window)

  @parts.any(part => part.has_any_in(window, -@plain.low, @plain_spread()))
}

// The spans at the other end of a link. Of the links that leave a node, all but one are side links.
pub fn Supply.after_link(self, loss: Range, is_side: Bool = false) -> Supply {
  proved require -max_level <= @plain.low - loss.high and @plain.high - loss.low <= max_level
  claim never panics
  claim result.is_moved(self)
  claim result.plain.low == @plain.low - loss.high and result.plain.high == @plain.high - loss.low
  claim every span: Span {
    result.spread(span.low) == widened_by(@spread(span.low + loss.high), loss.high - loss.low)
  }

  Supply {
    plain: Range { low: @plain.low - loss.high, high: @plain.high - loss.low },
    parts: @parts,
    borrowed: if is_side { @parts.size } else { @borrowed },
    last_site: @last_site,
  }
}

// Adds all that the boosters could make of these spans, at a site that has this reach, apart from
// what's wider than `widest`.
pub fn Supply.boost(edit self, catalog: [Booster], reach: Reach, widest: Spread) {
  proved require is_within_limits(reach) and covers_catalog(reach, catalog)
  proved require @is_within(reach.arriving) and @is_boosted(catalog, widest)
  claim never panics
  claim @plain == old @plain and @is_boosted(catalog, widest)
  claim every level: Int {
    @spread(level) == narrower_of(
      (old self).spread(level),
      capped((old self).boosted_spread(catalog, level), widest),
    )
  }

  spec before = self
  site = Site { plain: @plain, fresh: @part_to_add(catalog, reach, widest) }
  @add(site.fresh)
  proof outputs_are_kept(before, self, site, catalog, reach, widest)
  @last_site = Frozen.of(site)
}

// What a site adds to the parts. It saves work in three ways, and none changes the spans that the
// supply ends up with, apart from those that are wider than `widest`.
fn Supply.part_to_add(self, catalog: [Booster], reach: Reach, widest: Spread) -> Spans {
  proved require is_within_limits(reach) and covers_catalog(reach, catalog)
  proved require @is_within(reach.arriving) and @is_boosted(catalog, widest)
  claim never panics
  claim has_offsets(result)
  claim every level: Int {
    added = widened_by(result.spread(level - @plain.low), @plain.high - @plain.low)
    narrower_of(@spread(level), added)
      == narrower_of(@spread(level), capped(@boosted_spread(catalog, level), widest))
  }

  // A model isn't tried again on the spans that it had at the last site.
  var part = @offsets_of(@new_outputs(catalog, reach, widest))

  // Spans that are wider than the cap aren't followed (cap.stet).
  part.drop_wider_than(widest - @plain_spread())

  // Nor do those that the supply already has count as new at the next site.
  if has_wide_model(catalog, reach, widest) { part.drop_known(@parts) }
  part
}

// Some model works at more levels here than one span can cover. Only such a model gains by knowing
// which spans are new, so without one it isn't worth finding out.
fn has_wide_model(catalog: [Booster], reach: Reach, widest: Spread) -> Bool {
  catalog.any(booster => (reach.arriving.overlap(booster.input)?.width() else 0) > widest)
}

// What `new_outputs_of` gives for all of these models together.
fn Supply.new_outputs(self, catalog: [Booster], reach: Reach, widest: Spread) -> Spans {
  proved require is_within_limits(reach) and covers_catalog(reach, catalog)
  proved require @is_within(reach.arriving) and @is_boosted(catalog, widest)
  claim never panics
  claim are_bounded(result)
  claim every level: Int {
    is_enough(result.spread(level), @spread(level), @boosted_spread(catalog, level), widest)
  }

  var outputs = Spans.empty()
  for count, booster in catalog {
    invariant every level: Int {
      is_enough(
        outputs.spread(level),
        @spread(level),
        @boosted_spread(catalog[..count], level),
        widest,
      )
    }

    outputs = outputs.union(@new_outputs_of(booster, reach, widest))
  }

  outputs
}

// Once a site's part is added, the supply has what each model makes of every span but the new ones.
proof fn outputs_are_kept(
  before: Supply,
  after: Supply,
  site: Site,
  catalog: [Booster],
  reach: Reach,
  widest: Int,
) {
  require is_within_limits(reach), covers_catalog(reach, catalog), before.is_within(reach.arriving)
  require after.plain == before.plain, site.plain == before.plain
  require every gain: Int {
    narrowest_in(after.parts, gain)
      == narrower_of(narrowest_in(before.parts, gain), site.fresh.spread(gain))
  }

  require every level: Int {
    not is_narrower(capped(before.boosted_spread(catalog, level), widest), after.spread(level))
  }

  claim every booster in catalog {
    every gain: Int { has_output(after.parts, site, booster, widest, gain) }
  } by {
    if booster.effect is :adds(amount) {
      spec level = site.plain.low + gain + amount
      prove not is_narrower(
        capped(before.output_spread(booster, level), widest),
        after.spread(level),
      )
    }
  }
}

// What was found for one level is no narrower than it should be. Along with what the supply had
// there, it's no wider either, unless that's too wide to matter.
spec fn is_enough(found: Int?, had: Int?, output: Int?, widest: Int) -> Bool {
  not is_narrower(found, output)
    and not is_narrower(capped(output, widest), narrower_of(found, had))
}

// Leaves just what a fitted booster makes of these spans, at a node that has this reach.
pub fn Supply.pass_through(edit self, fitted: Booster, reach: Reach) {
  proved require is_within_limits(reach) and covers_booster(reach, fitted)
  proved require @is_within(reach.arriving)
  claim never panics
  claim @plain == old @plain and @is_new()
  claim every level: Int { @spread(level) == (old self).output_spread(fitted, level) }

  outputs = @offsets_of(@outputs_of(fitted, reach))
  @last_site = none
  @parts.clear()
  @borrowed = 0
  @add(outputs)
}

spec fn are_bounded(spans: Spans) -> Bool {
  every level: Int {
    if spans.spread(level) is some(spread) { -max_level <= level <= level + spread <= max_level }
  }
}

fn Supply.outputs_of(self, booster: Booster, reach: Reach) -> Spans {
  proved require is_within_limits(reach) and covers_booster(reach, booster)
  proved require @is_within(reach.arriving)
  claim never panics
  claim every level: Int { result.spread(level) == @output_spread(booster, level) }
  claim are_bounded(result)

  input = reach.arriving.overlap(booster.input) else return Spans.empty()
  tolerance = booster.tolerance()
  output = Range { low: booster.output(input.low), high: booster.output(input.high) + tolerance }
  match booster.effect {
    :adds(gain) => @through(output, -gain, tolerance)
    :sets(level) => if @has_any_in(input) { Spans.of(level, tolerance) } else { Spans.empty() }
  }
}

// The same, but it may leave out what the supply has from the last site, or is wider than `widest`.
fn Supply.new_outputs_of(self, booster: Booster, reach: Reach, widest: Spread) -> Spans {
  proved require is_within_limits(reach) and covers_booster(reach, booster)
  proved require @is_within(reach.arriving)
  proved require if @last_site is some(site) {
    has_fresh(@parts, site.value) and has_outputs(@parts, site.value, booster, widest)
  }

  claim never panics
  claim every level: Int {
    is_enough(result.spread(level), @spread(level), @output_spread(booster, level), widest)
  }

  claim are_bounded(result)

  site = @last_site else return @outputs_of(booster, reach)
  :adds(gain) = booster.effect else return @outputs_of(booster, reach)
  input = reach.arriving.overlap(booster.input) else return Spans.empty()

  // A span that's narrow enough, and didn't suit the model at the last site, ends below the first
  // of these levels or starts above the second.
  low_edge = i128(booster.input.low) + (@plain.low - site.plain.low) + widest
  high_edge = i128(booster.input.high) + (@plain.high - site.plain.high) - widest
  if low_edge >= min(high_edge, i128(input.high)) or high_edge <= input.low {
    return @outputs_of(booster, reach)
  }

  tolerance = booster.tolerance()
  output = Range { low: input.low + gain, high: input.high + gain + tolerance }
  var spans = site.fresh.through(output, -gain - @plain.low, tolerance + @plain_spread())
  if low_edge > input.low {
    spans = spans.union(
      @through(Range { ..output, high: Int(low_edge) + gain + tolerance }, -gain, tolerance)
    )
  }

  if high_edge < input.high {
    spans = spans.union(@through(Range { ..output, low: Int(high_edge) + gain }, -gain, tolerance))
  }

  prove every level: Int {
    is_enough(spans.spread(level), @spread(level), @output_spread(booster, level), widest)
  } by {
    prove has_output(@parts, site.value, booster, widest, level - gain - @plain.low)
  }

  spans
}

// The spans that lie in `window`, once each is lowered by `change` and its spread grows by
// `growth`.
fn Supply.through(self, window: Range, change: Int, growth: Spread) -> Spans {
  proved require is_bounded(window) and -2 * max_level <= change <= 2 * max_level
  claim never panics
  claim every level: Int {
    result.spread(level) == fitting(widened_by(@spread(level + change), growth), level, window)
  }

  var spans = Spans.empty()
  for count, part in @parts {
    invariant every level: Int {
      extra = narrowest_in(@parts[..count], level + change - @plain.low)
      spans.spread(level)
        == fitting(widened_by(extra, growth + @plain.high - @plain.low), level, window)
    }

    spans = spans.union(part.through(window, change - @plain.low, growth + @plain_spread()))
  }

  spans
}

// Measures the spans from the plain one.
fn Supply.offsets_of(self, spans: Spans) -> Spans {
  proved require are_bounded(spans)
  claim never panics
  claim has_offsets(result)
  claim every gain: Int {
    result.spread(gain) == widened_by(spans.spread(gain + @plain.low), @plain.low - @plain.high)
  }

  spans.through(any_gain, @plain.low, -@plain_spread())
}

fn Supply.add(edit self, added: Spans) {
  proved require has_offsets(added)
  claim never panics
  claim @plain == old @plain and identical(@last_site, old @last_site)
  claim every gain: Int {
    narrowest_in(@parts, gain) == narrower_of(narrowest_in(old @parts, gain), added.spread(gain))
  }

  var part = added
  while @parts.last() is some(last) and last.size() <= 2 * part.size() {
    decreases @parts.size

    // A borrowed part is only merged if that's no more work than this site has already done.
    if @parts.size <= @borrowed and last.size() > 2 * added.size() { break }
    popped = @parts.pop() else panic("there's a last part")
    @borrowed = min(@borrowed, @parts.size)
    part = popped.into_owned().union(part)
  }

  @parts.push(Frozen.of(part))
}

fn Supply.plain_spread(self) -> Int { @plain.high - @plain.low }
