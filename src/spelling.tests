test "nothing that Unicode calls a space, a dash or invisible makes a name new" {
  ranges = unicode.property_ranges(each("White_Space", "Dash", "Default_Ignorable_Code_Point"))
    else panic("that isn't a property")
  for range in ranges.chunks(2) {
    for code in range[0]..=range[1] {
      gap = Char.of(u32(code)) else panic("that isn't a character")
      expect key("{gap}Drain{gap}pump{gap}") == "drainpump"
    }
  }
}

test "letters, digits and other marks still tell names apart" {
  names = ["W8", "W9", "W8+", "W.8", "W/8", "Ŵ8", "泵8", "阀8"]
  expect Set.of(names.map(name => key(name))).size == names.size
}
