test "any story is saved with its edition, and reads back as it was" (story: Story) {
  text = write_save(story)
  expect json.decode<Heading>(text) == Heading { edition, seed: story.seed }
  expect read_save(text) == :story(story)
}
