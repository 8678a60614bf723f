import ./carpenter { is_centered }

test "the bubble is clear of the marks exactly when it's centered" {
  for reading in -vial_end..=vial_end {
    expect ((column_of(reading) - middle_column).abs() <= band_columns) == is_centered(reading)
  }
}
