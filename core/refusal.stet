// The reasons for which a call can be refused.

// A weighted sum of variables, and the variance that the covariance gives it.
pub data Combination { terms: List<(Text, F64)>, variance: F64 }

// What some evidence said, and the average that the model already had for the same thing.
pub data Conflict { stated: F64, implied: F64 }

pub type Refusal =
  | unknown_name(Text)
  | unknown_label(Text)
  | repeated_name(Text)
  | wrong_size
  | not_finite
  | margin_not_positive
  | not_symmetric(Text, Text)
  | impossible(Combination)
  | contradiction(Conflict)
  | beyond_precision
  | decimals_out_of_range
  | observation_too_fine(Text)
  | totals_not_roundable

Refusal is Shown {
  fn text(self) -> Text {
    match self {
      :unknown_name(name) => "no variable is named {name}"
      :unknown_label(label) => "no reading is labeled {label}"
      :repeated_name(name) => "{name} is named twice"
      :wrong_size => "each name needs one mean, and one row and one column of the covariance"
      :not_finite => "a number is infinite or NaN"
      :margin_not_positive => "a reading's margin has to be above 0"
      :not_symmetric(first, second) => "{first} and {second} have two different covariances"
      :impossible(combination) => {
        sum = combination.terms.map(((name, weight)) => "{weight} * {name}").join(" + ")
        "the covariance is impossible: {sum} would have a variance of {combination.variance}"
      }
      :contradiction(conflict) =>
        "the evidence says {conflict.stated}, but what's known already implies {conflict.implied}"
      :beyond_precision => "the numbers are too extreme to work with in 64-bit floats"
      :decimals_out_of_range => "the number of decimals has to be from -12 to 12"
      :observation_too_fine(name) => "{name} was observed with more decimals than were asked for"
      :totals_not_roundable => "no way was found to round a draw and keep the stated totals"
    }
  }
}
