# Notes

## Open questions about the spec
- **What does a booster do to a level?** The spec names repeaters, pumps and regulators. Here each one either adds a fixed amount or sets a fixed level, and its working range is about the level that it receives.
- **Can an endpoint get too much?** The spec says both "the level each endpoint needs" and "within its range". Here a need is a range, which may be open at either end.
- **Where does a booster sit?** Here it sits at a node, one at most, and feeds every link that leaves the node.
- **Does the branch that's reported have to be the smallest?** The spec asks for "a branch that can't be served". Here it's the last one that no level within its bounds could serve, which may be well above the endpoint at fault (README.md has an example). If one of a thousand endpoints on a hub needs a level that falls between the possible ones, only the hub is named. Always finding the smallest would take the exact set of levels that can reach each node, and that can double at every site.
- **Do long lines have to be fast when boosters have no highest input?** Here they take quadratic time (README.md has figures), because every higher level is another undominated combination, and the spec has those carried up. Requiring a highest input would stop that, but would refuse catalogs that work today.
- **Should a huge number be refused if the best plan wouldn't use it?** Here it is. A model that's priced at the largest Int, to mean "not for sale", gets `CostTooLarge` as soon as there are two sites, and `LevelTooLarge` can be about a level that no placement brings about. The alternative is to work in wider numbers, and refuse only a plan that doesn't fit.

## Rules that must always hold
1. Every endpoint gets a level within its range.
2. Every booster receives a level within its working range, and stands at a permitted site.
3. If I work the levels out from the source, I get exactly the ones reported, and the reported cost is what the boosters add up to.
4. No cheaper placement from the catalog meets the same needs.
5. If I'm told that a branch can't be served, then no placement serves it.
6. If a placement works and my numbers are within the limits in README.md, I get a plan. Whatever my numbers are, I get a plan or a refusal, and never a panic.

## Other rules
- Names are compared exactly, byte for byte.
- Among placements that cost the same, a site is left empty if it can be, given the choices above it. Otherwise it gets the first booster in the catalog that does as well.
