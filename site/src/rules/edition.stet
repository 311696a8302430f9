// Which rules a story was played under. The same moves tell the same story only within one edition.

// Raise this with any change that alters a story, such as one to a choice, to the odds or to the
// order in which dice are rolled. edition.tests fails until you do.
pub const edition = 1
