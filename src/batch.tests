test "transposing swaps the place of a number with the place of a bit" (numbers: Column) {
  var planes = copy numbers
  transpose(sheet => numbers[sheet], edit planes)
  k = each(0, 7, 15)
  for sheet in 0..32 {
    for bit in 0..32 {
      expect (planes[bit][k] >> sheet) & 1 == (numbers[sheet][k] >> bit) & 1
    }
  }
}
