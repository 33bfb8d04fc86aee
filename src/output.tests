test replacement_text {
  21.5, none      => "21.5"
  0.1 + 0.2, none => "0.30000000000000004"
  -0.0, none      => "0"
  21.5, 2         => "21.50"
  -21.5, 0        => "-22"
  -0.004, 2       => "0.00"
  -0.006, 2       => "-0.01"
}

test "an unrounded replacement reads back as the same number" (value: F64) {
  if value.is_finite() { expect replacement_text(value, none).to_float() == value }
}
