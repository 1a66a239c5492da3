expect Placement.read(each("", "A", "M..", "AA.", "AMx", "am", "A M")) is none

test "a placement prints as it was written" {
  text = each("AM", "MA", "..A.M.A.")
  expect Placement.read(text)?.text() == text
}

test "only the highest unit of each kind is the last" {
  placement = Placement.read("AM.AMA.") else panic("it's valid")
  expect placement.sites.map(site => site.is_last)
    == [false, false, false, false, true, true, false]
}
