import ./samples { clip, names, slot, slot_after }

test "clips can fill a break exactly, but not run over it" {
  var lineup = Lineup(slot(5))
  expect lineup.add(clip("tea", 3))
  expect not lineup.add(clip("van", 3))
  expect lineup.add(clip("bank", 2))
  expect names(lineup) == "tea bank" and lineup.filled == 5
}

test "a clip has to suit the region and the show's frames" {
  var lineup = Lineup(slot(9))
  expect not lineup.add(clip("tea", 1, regions: ["ie", "fr"]))
  expect lineup.add(clip("van", 1, regions: ["ie", "uk"]))

  var wider = Lineup(Slot { ..slot(9), frame_size: 2 })
  expect not wider.add(clip("van", 1))
}

test "rivals need another clip between them, and no clip comes twice" {
  var lineup = Lineup(slot(9))
  expect lineup.add(clip("van", 1, groups: ["loud", "cars"]))
  expect not lineup.add(clip("taxi", 1, groups: ["cars"]))
  expect lineup.add(clip("tea", 1, groups: ["drinks"]))
  expect lineup.add(clip("taxi", 1, groups: ["cars"]))
  expect not lineup.add(clip("tea", 1))
}

test "added frames can't repeat an earlier clip, or start with a rival of the last" {
  played = [clip("tea", 1, groups: ["drinks"]), clip("van", 1, groups: ["loud", "cars"])]
  var lineup = Lineup(slot_after(played, 9))
  expect not lineup.add(clip("tea", 2))
  expect not lineup.add(clip("taxi", 1, groups: ["cars"]))
  expect lineup.add(clip("wine", 1, groups: ["drinks"]))
  expect lineup.add(clip("taxi", 1, groups: ["cars"]))
}
