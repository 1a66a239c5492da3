expect Placement.read(each("", "A", "M..", "AA.", "AMx", "am", "A M")) is none

test "a placement prints as it was written" {
  text = each("AM", "MA", "..A.M.A.")
  expect Placement.read(text)?.text() == text
}

test "only the highest unit of each kind is the last" {
  placement = Placement.read("AM.AMA.") else panic("it's valid")
  expect placement.sites.map(site => site.is_last)
    == [false, false, false, false, true, true, false]
}

fn arrangements_of(text: Str) -> List<Text> {
  placement = Placement.read(text) else panic("it's valid")
  placement.arrangements().map(other => other.text())
}

test "each arrangement comes once" {
  expect arrangements_of("MA.") == [".AM", ".MA", "A.M", "AM.", "M.A", "MA."]

  many = arrangements_of("A..M.A.M")
  expect many.size == 420 and Set.of(many).size == 420  // That's 8! / (4! 2! 2!).
}
