// Rules and staged changes name a group, a person or a department by its id, so no later one may
// have the same. It's drawn at random, since a count in the saved company would go back with a
// discard, an Undo or a Start over.
pub fn draw() -> Int { Random.below(1 << 52) }
