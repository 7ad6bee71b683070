fn luminance(dye: Dye) -> F64 {
  red = F64(dye.rgb >> 16) / 255.0
  green = F64((dye.rgb >> 8) & 0xff) / 255.0
  blue = F64(dye.rgb & 0xff) / 255.0
  0.2126 * red.pow(2.2) + 0.7152 * green.pow(2.2) + 0.0722 * blue.pow(2.2)
}

test "a dye counts as darker just when it looks darker" {
  for a in Dye.all {
    for b in Dye.all { expect a.is_darker_than(b) == (luminance(a) < luminance(b)) }
  }
}
