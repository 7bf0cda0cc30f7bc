expect leaders([3, 40, 30]) == [1]
expect leaders([3, 40, 31]) == [1, 2]
expect leaders([40, 40]) == [0, 1]
expect leaders([0]).is_empty()

// The first standard that this much evidence meets.
fn first_met(likeness: Percent, link_weight: Int) -> Standard? {
  evidence = Evidence { likeness, link_weight, has_same_way_in: false, has_same_text: false }
  Standard.all.first_where(standard => standard.is_met(evidence))
}

test first_met {
  50, 0 => :some_wording
  49, 0 => none
  25, 1 => :some_wording
  24, 5 => none
  0, 6  => :links_alone
}
