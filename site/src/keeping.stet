// A browser may clear what a page has saved, unless it has agreed to keep it.

pub port Keeper {
  // This may put a question to the person, who may never answer it.
  ask() within forever -> agreed | refused
  look() within forever -> agreed | refused
}
