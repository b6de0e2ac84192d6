fn message(refusal: Refusal) -> Text { "{refusal}" }

test message {
  :unknown_name("z")         => "no variable is named z"
  :unknown_label("z")        => "no reading is labeled z"
  :repeated_name("a")        => "a is named twice"
  :wrong_size                => "each name needs one mean, and one row and one column of the covariance"
  :not_finite                => "a number is infinite or NaN"
  :margin_not_positive       => "a reading's margin has to be above 0"
  :not_symmetric("a", "b")   => "a and b have two different covariances"
  :beyond_precision          => "the numbers are too extreme to work with in 64-bit floats"
  :decimals_out_of_range     => "the number of decimals has to be from -12 to 12"
  :observation_too_fine("a") => "a was observed with more decimals than were asked for"
  :totals_not_roundable      => "no way was found to round a draw and keep the stated totals"
}
