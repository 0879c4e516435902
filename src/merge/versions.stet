// The three versions of a thing that's being merged, and which of them wins.
part of merge

// One thing as it was when the cook began, as the main recipe has it now, and as the cook left it.
pub data Versions<T> { base: T, main: T, edited: T }

fn Versions.map<T, R: Owned>(self, part: fn(T) -> R) -> Versions<R> {
  Versions { base: part(@base), main: part(@main), edited: part(@edited) }
}

// Keeps whichever side changed the value. `what` and `about` describe it, in case both did.
fn settle<T: Equal + Copy>(
  value: Versions<T>,
  what: Str,
  about: Str?,
  edit clashes: List<Problem>,
) -> T {
  // Unless a clash is reported, neither side's change is lost.
  claim if clashes.size == (old clashes).size {
    keeps_both(value.base, value.main, value.edited, result)
  }

  // One is only reported if the two have made different changes.
  claim (clashes.size > (old clashes).size)
    == (value.main != value.base and value.edited != value.base and value.main != value.edited)

  claim result == value.main or result == value.edited
  claim clashes.size >= (old clashes).size

  if value.edited == value.base { return value.main }
  if value.main != value.base and value.main != value.edited {
    message = "The edit and the main recipe have changed {what} in different ways."
    clashes.push(Problem { kind: :clash, about, message })
  }

  value.edited
}
