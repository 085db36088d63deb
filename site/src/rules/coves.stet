// The five coves, nearest to home first. That's also the order in which she works them.
pub table Cove | title: Str      | character: Str {
  strand       | "Home Strand"   | "at your door"
  pool         | "Heron Pool"    | "sheltered and quick"
  bay          | "Kiln Bay"      | "the broadest bed"
  skerry       | "Long Skerry"   | "a row out"
  point        | "Widow’s Point" | "open to the west"
}

pub const cove_count = 5
