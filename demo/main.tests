test "a mat identifies every runner, and takes no stray for one" {
  var rng = random.new(1), tags = TagTable(900)
  field = race.entrants(900, edit rng)
  for entrant in field { tags.insert(entrant.tag, entrant.runner) }

  reads = race.reads_at(each(race.mat_meters), field, edit rng)
  tally = identify(tags, reads)
  expect tally.runners.size == 900 and tally.mistakes == 0
  expect tally.strays > 0 and tally.strays == reads.count(one => one.wearer is none)
}

test "a tag that was given to the wrong runner counts as a mistake" {
  var tags = TagTable(9)
  tags.insert(77, 2)
  expect identify(tags, [Read { second: 0, tag: 77, wearer: 1 }]).mistakes == 1
}
