test "a staircase agrees with its function everywhere" (length: u8, max_extra: u8) {
  stairs = Staircase.new(max_extra, extra => Int(length).ceil_div(extra + 1))
  for extra in 0..=Int(max_extra) {
    step = stairs.step_at(extra)
    expect step.value == Int(length).ceil_div(extra + 1)
    expect step.extra == 0 or Int(length).ceil_div(step.extra) > step.value
  }
}

test "values or their squares are added up at every width" (lengths: List<u8>) {
  parts = lengths.map(length => Staircase.new(30, extra => Int(length) / (extra + 1)))
  exponent = each(1, 2)
  total = Staircase.sum_of_powers(parts, exponent)
  for extra in 0..=30 {
    expect total.step_at(extra).value
      == lengths.sum(length => (Int(length) / (extra + 1)).pow(exponent))
  }
}
