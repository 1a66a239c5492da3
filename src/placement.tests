import ./helpers { placed }

expect Placement.read(each("", "A", "M..", "AA.", "AMx", "am", "A M", "aM", "Aa", "AMm")) is none

test "a placement prints as it was written" {
  text = each("AM", "MA", "..A.M.A.", "aA.Ma")
  expect Placement.read(text)?.text() == text
}

test "only the highest unit of each kind is the last" {
  placement = placed("AM.AMA.")
  expect placement.sites.map(site => Job.all.any(job => site.is_last_for(job)))
    == [false, false, false, false, true, true, false]
}
