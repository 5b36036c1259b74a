test "a person who's listed twice counts once, with the first place and spelling" {
  roster = Roster.new(["cy  diaz", "Zo\u{eb}", " Cy Diaz", "Bo", "ZOE\u{308}", "Cy\u{a0}Diaz"])
  expect roster.names == ["cy  diaz", "Zo\u{eb}", "Bo"]
  expect roster.keys == Set.of(["cy diaz", "zoe", "bo"])
}

test "a roster needs someone, and each name has to be a person's" {
  expect Roster.new([]) fails Problem { .. }
  nobody: Text = each("", " ", "\u{a0}\t", "Anon", " ANONYMOUS ", "Anon.", ". ’")
  expect Roster.new(["Ann Chen", nobody]) fails Problem { .. }
}
