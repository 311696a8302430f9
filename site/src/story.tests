import ./rules/samples { song_at_the_inn }

test "any story is saved with its edition, and reads back as it was" (story: Story) {
  text = write_save(story)
  expect json.decode<Heading>(text) == Heading { edition, seed: story.seed }
  expect read_save(text) == :story(story)
}

test "every kind of move is saved under the name that it has always had" {
  moves: List<Move> = [
    :go_on, :choose(:learn(0, 3)), :choose(:make(1)), :choose(:apprentice(3, :forge)),
    :choose(:marry(2, :mill)), :choose(:move_in(0, :inn)), :choose(:carry([5, 6], :inn)),
    :choose(:redeem(6, :farm)), :choose(:give_away(5)), :wait, :teach(:dial),
  ]
  expect json.encode(moves)
    == `["go_on",{"choose":{"learn":[0,3]}},{"choose":{"make":1}},{"choose":{"apprentice":[3,"forge"]}},{"choose":{"marry":[2,"mill"]}},{"choose":{"move_in":[0,"inn"]}},{"choose":{"carry":[[5,6],"inn"]}},{"choose":{"redeem":[6,"farm"]}},{"choose":{"give_away":5}},"wait",{"teach":"dial"}]`
}

fn opens_with_no_edition(moves: [Move], seed: Seed = 8) -> Bool {
  found = read_save("\{\"seed\":{seed},\"moves\":{json.encode(moves)}}")
  expect found == :story(Story { seed, moves }) or found == :other_rules(seed)
  found is :story(_)
}

const tabitha_to_the_inn = Move.choose(:move_in(0, :inn))

test "an old move that left a child counts, even if it would now be refused for want of beds" {
  expect not opens_with_no_edition([
    :go_on,
    :choose(:marry(1, :inn)),
    :choose(:marry(2, :inn)),
    tabitha_to_the_inn,
    :wait,
  ])
}

test "an old move that was impossible left nobody behind" {
  talks = List.filled_by(4, source => Move.choose(:learn(source, 3)))
  expect opens_with_no_edition([Move.go_on] + talks + [tabitha_to_the_inn])
  expect opens_with_no_edition([tabitha_to_the_inn, :go_on])
  expect opens_with_no_edition([:go_on, :choose(:move_in(0, :farm)), :choose(:move_in(99, :inn))])
}

test "a couple's old move counts only if there were beds for both of them" {
  amos_to_the_farm = Move.choose(:move_in(8, :farm))
  one_bed = song_at_the_inn + [:choose(:apprentice(7, :mill))]
  two_beds = one_bed + [:choose(:marry(6, :mill))]
  expect opens_with_no_edition(one_bed + [amos_to_the_farm], seed: 4321)
  expect not opens_with_no_edition(two_beds + [amos_to_the_farm], seed: 4321)
}
