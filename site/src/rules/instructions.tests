expect Instruction.landmark.sentence(:original, 0) == "Begin at the old well."
expect Instruction.paces.sentence(:slipped, 0) == "Walk fourteen paces east."

test "founders leave different instructions" {
  expect Instruction.all.map(it => it.key_word(:original, 5))
    == ["wall", "fourteen", "gray", "hare", "twice"]
}

test "different wordings never read alike" (instruction: Instruction, seed: Int) {
  expect Set.of(Wording.all.map(wording => instruction.sentence(wording, seed))).size == 3
}
