// One to three digits that don't begin with 0, and then groups of exactly three.
fn is_well_grouped(text: Str) -> Bool {
  groups = text.split(',').list()
  1 <= groups[0].size <= 3
    and not groups[0].starts_with("0")
    and groups[1..].all(group => group.size == 3)
    and groups.all(group => group.bytes.all(byte => byte.is_digit()))
}

test "of all short texts, a comma is allowed just where it groups the thousands" {
  var texts: List<Text> = [""]
  for _ in 0..7 {
    texts = texts.flat_map(text => ["{text}0", "{text}7", "{text},", "{text}+", "{text}-"])
    for text in texts {
      is_allowed = not text.has(',') or is_well_grouped(text)
      expected = if is_allowed { text.replace(",", "").to_int() } else { none }
      expect OptionNumber.read(text).map(count => Int(count)) == expected
    }
  }
}

expect parse("133,024,320") == 133_024_320
expect parse(each("1000,000", "1,000,00", "1,0000,000", "1,,000", "1, 000")) fails :malformed
