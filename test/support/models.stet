// The catalogs that the scripts use.

import boosters { Booster, Range }

// Six models that add these amounts and two that set them, each dearer than the one before. They
// all work from 10 to 60 dB, counted in `unit`s to the decibel. If there are `tolerances`, each
// model may add or set that much more.
pub fn eight_models(
  amounts: [Int; 8],
  tolerances: [Int; 8]? = none,
  unit: Int = 1,
) -> List<Booster> {
  List.filled_by(8, model => Booster {
    name: "model {model}",
    cost: 100 + 37 * model,
    input: Range.between(10 * unit, 60 * unit),
    effect: if model < 6 { :adds(amounts[model]) } else { :sets(amounts[model]) },
    up_to: tolerances.map(extra => amounts[model] + extra[model]),
  })
}

// An attenuator, five amplifiers and two repeaters. If every loss is even too, there's a gap
// between any two levels that can arrive.
pub const even_amounts = [-16, 14, 16, 22, 24, 30, 50, 56]

pub const mixed_tolerances = [1, 2, 0, 1, 2, 0, 1, 2]

// The same kinds of model, with amounts that vary by up to 2.
pub const varying_models: List<Booster> =
  eight_models([-16, 11, 15, 19, 23, 27, 49, 55], mixed_tolerances)
