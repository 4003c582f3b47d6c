// What the user describes: a tree of nodes, and the boosters that can go in it.

// The levels from `low` to `high`, including both.
pub data Range { low: Int, high: Int } where low <= high

pub fn Range.between(low: Int, high: Int) -> Range {
  require low <= high
  claim result.low == low and result.high == high

  Range { low, high }
}

pub fn Range.at_least(low: Int) -> Range {
  claim every level: Int { result.has(level) == (level >= low) }

  Range { low, high: Int.max_value() }
}

pub fn Range.at_most(high: Int) -> Range {
  claim every level: Int { result.has(level) == (level <= high) }

  Range { low: Int.min_value(), high }
}

pub fn Range.has(self, level: Int) -> Bool { @low <= level <= @high }

// Returns the levels that are in both ranges, if there are any.
pub fn Range.overlap(self, other: Range) -> Range? {
  claim every level: Int {
    (result is some(both) and both.has(level)) == (@has(level) and other.has(level))
  }

  low = max(@low, other.low)
  high = min(@high, other.high)
  if low <= high { Range { low, high } } else { none }
}

// How far its ends are apart.
internal fn Range.width(self) -> i128 { i128(@high) - @low }

// Returns the narrowest range that has both.
internal fn Range.joined(self, other: Range?) -> Range {
  both = other else self
  Range { low: min(@low, both.low), high: max(@high, both.high) }
}

// The lowest levels of the spans that have this spread and lie within the range, if any do.
internal fn Range.lows_for(self, spread: Int) -> Range? {
  require spread >= 0
  claim if result is some(lows) {
    lows.low == @low and lows.high == @high - spread
  } else {
    @high - spread < @low
  }

  if i128(@high) - spread < @low { return none }
  Range { low: @low, high: @high - spread }
}

pub type Cost = Int where it >= 0

// An amplifier or a pump adds to the level that it receives. A repeater or a regulator sets a level
// of its own.
pub type Effect = adds(Int) | sets(Int)

// One model, in the catalog or already fitted. It works only if the level that it receives is in
// `input`. If it has `up_to`, what it adds or sets may be anything from the effect's number up to
// that one.
pub data Booster { name: Text, cost: Cost, input: Range, effect: Effect, up_to: Int? = none }
  where (up_to else Int.max_value()) >= effect.amount()

fn Effect.amount(self) -> Int {
  match self {
    :adds(amount) | :sets(amount) => amount
  }
}

// The least and the most that the model adds or sets.
pub fn Booster.amounts(self) -> Range {
  Range { low: @effect.amount(), high: @up_to else @effect.amount() }
}

// The lowest level that can come out. Panics if that wouldn't fit in an Int.
pub fn Booster.output(self, level: Int) -> Int {
  match @effect {
    :adds(gain) => level + gain
    :sets(output) => output
  }
}

// How much more than its effect's number the model may add or set.
internal fn Booster.tolerance(self) -> Int {
  amounts = @amounts()
  amounts.high - amounts.low
}

// How far the highest level that can come out is above the lowest, given the same for the input.
internal fn Booster.output_spread(self, spread: Int) -> Int {
  @tolerance() + if @effect is :adds(_) { spread } else { 0 }
}

// From the lowest level that any of the models works at to the highest.
internal fn working_levels(catalog: [Booster]) -> Range? {
  claim every booster in catalog {
    result is some(levels) and levels.low <= booster.input.low and booster.input.high <= levels.high
  }

  var levels: Range? = none
  for booster in catalog { levels = booster.input.joined(levels) }
  levels
}

// `parent` is a position in the network's nodes. The link from there loses at least `loss`, and at
// most `highest_loss`. The source has no link, and all three are 0 for it. `is_site` says that a
// new booster may go here, so it's false if one is already `fitted`.
pub data Node {
  name: Text,
  parent: Size,
  loss: Int,
  highest_loss: Int,
  needs: Range?,
  is_site: Bool,
  fitted: Frozen<Booster>? = none,  // It's held apart, so that the other nodes stay small.
} where loss <= highest_loss and not (is_site and fitted is not none)

fn node_of(
  name: Str,
  parent: Size,
  loss: Range,
  needs: Range?,
  is_site: Bool,
  fitted: Booster?,
) -> Node {
  claim result.name == name and result.parent == parent and result.needs == needs
  claim result.loss == loss.low and result.highest_loss == loss.high
  claim result.fitted?.value == fitted and result.is_site == (is_site and fitted is none)

  Node {
    name,
    parent,
    loss: loss.low,
    highest_loss: loss.high,
    needs,
    is_site: is_site and fitted is none,
    fitted: fitted.map(booster => Frozen.of(booster)),
  }
}

const no_loss = Range.between(0, 0)

// Those of these levels that any booster fitted at the node works at.
internal fn Node.workable(self, levels: Range) -> Range? {
  if @fitted is some(booster) { levels.overlap(booster.input) } else { levels }
}

// Those of them that meet the node's need too.
internal fn Node.accepted(self, levels: Range) -> Range? {
  @workable(try levels.overlap(@needs else levels))
}

// A fitted booster sets the level, so what leaves the node doesn't depend on what arrives.
internal fn Node.sets_level(self) -> Bool {
  @fitted is some(booster) and booster.effect is :sets(_)
}

// The source comes first in `nodes`, and the others follow in the order that they were added. It
// supplies at least `source_level`, and at most `highest_source_level`.
pub type Network {
  pub readonly source_level: Int,
  pub readonly highest_source_level: Int,
  pub readonly nodes: List<Node>,
  positions: Map<Text, Size>,
}
  claim @source_level <= @highest_source_level
  claim @nodes.size > 0
  // There are no cycles, and every node is fed from the source.
  claim every at in 1..@nodes.size { @nodes[at].parent < at }
  claim every name, at in @positions { at < @nodes.size and @nodes[at].name == name }
  // No two nodes have the same name.
  claim every at, node in @nodes { @positions.get(node.name) == at }

pub type BadNode = duplicate_name(Text) | unknown_parent(Text)

BadNode is Shown {
  fn text(self) -> Text {
    match self {
      :duplicate_name(name) => "there is already a node called {name}"
      :unknown_parent(name) => "there is no node called {name} yet"
    }
  }
}

// Starts a network that has only its source.
pub fn Network.new(
  source: Str,
  level: Int,
  is_site: Bool = false,
  fitted: Booster? = none,
) -> Network {
  claim result.source_level == level and result.highest_source_level == level
  claim result.nodes == [node_of(source, 0, no_loss, none, is_site, fitted)]

  Network.varying(source, Range.between(level, level), is_site, fitted)
}

// The same, for a source that may supply any level in a range.
pub fn Network.varying(
  source: Str,
  level: Range,
  is_site: Bool = false,
  fitted: Booster? = none,
) -> Network {
  claim result.source_level == level.low and result.highest_source_level == level.high
  claim result.nodes == [node_of(source, 0, no_loss, none, is_site, fitted)]

  var positions = Map<Text, Size>()
  positions[source] = 0
  node = node_of(source, 0, no_loss, none, is_site, fitted)
  Network { source_level: level.low, highest_source_level: level.high, nodes: [node], positions }
}

// Adds a node, and the link that feeds it from an earlier one. It's an endpoint if it has `needs`,
// and a new booster may go there if it `is_site`, unless one is already `fitted`.
pub fn Network.add(
  edit self,
  name: Str,
  from: Str,
  loss: Int,
  needs: Range? = none,
  is_site: Bool = false,
  fitted: Booster? = none,
) fails BadNode {
  claim succeeds == ((old self).find(name) is none and (old self).find(from) is not none)
  claim if succeeds {
    (old self).find(from) is some(parent)
      and @nodes
        == old @nodes + [node_of(name, parent, Range.between(loss, loss), needs, is_site, fitted)]
  }

  claim (fails :duplicate_name(_)) == ((old self).find(name) is not none)
  claim if fails :duplicate_name(taken) { taken == name }
  claim if fails :unknown_parent(unknown) { unknown == from }
  claim if fails { identical(self, old self) }
  claim @source_level == old @source_level and @highest_source_level == old @highest_source_level

  @add_varying(name, from, Range.between(loss, loss), needs, is_site, fitted)
}

// The same, for a link that may lose any amount in a range.
pub fn Network.add_varying(
  edit self,
  name: Str,
  from: Str,
  loss: Range,
  needs: Range? = none,
  is_site: Bool = false,
  fitted: Booster? = none,
) fails BadNode {
  claim succeeds == ((old self).find(name) is none and (old self).find(from) is not none)
  claim if succeeds {
    (old self).find(from) is some(parent)
      and @nodes == old @nodes + [node_of(name, parent, loss, needs, is_site, fitted)]
  }

  claim (fails :duplicate_name(_)) == ((old self).find(name) is not none)
  claim if fails :duplicate_name(taken) { taken == name }
  claim if fails :unknown_parent(unknown) { unknown == from }
  claim if fails { identical(self, old self) }
  claim @source_level == old @source_level and @highest_source_level == old @highest_source_level

  if @positions.has(name) { fail :duplicate_name(name) }
  parent = @find(from) else fail :unknown_parent(from)
  @positions[name] = @nodes.size
  @nodes.push(node_of(name, parent, loss, needs, is_site, fitted))
}

// Returns the position of the node that has this name.
pub fn Network.find(self, name: Str) -> Size? {
  claim if result is some(at) { at < @nodes.size and @nodes[at].name == name }
  claim every at, node in @nodes {
    if node.name == name { result == at }
  }

  @positions.get(name)
}

// The source's level, a loss or a model's amount has more than one value. A fitted booster counts
// as a model.
pub fn varies(network: Network, catalog: [Booster]) -> Bool {
  network.source_level < network.highest_source_level
    or network.nodes.any(node => node.varies())
    or catalog.any(booster => booster.varies())
}

fn Node.varies(self) -> Bool {
  @loss < @highest_loss or (@fitted is some(booster) and booster.varies())
}

fn Booster.varies(self) -> Bool { @amounts().low < @amounts().high }
