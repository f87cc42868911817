// A browser may clear what a page has saved, unless it has agreed to keep it.
import browser

pub port Keeper {
  // This may put a question to the person, who may never answer it.
  ask() within forever -> agreed | refused
  look() within forever -> agreed | refused
}

pub data BrowserKeeper {}

// A page that isn't served by https has no `navigator.storage`.
pub BrowserKeeper is Keeper {
  fn ask(self) -> Keeper.ask {
    if not navigator.supports("storage") { return :refused }
    if await navigator.storage.persist() catch _ { false } { :agreed } else { :refused }
  }

  fn look(self) -> Keeper.look {
    if not navigator.supports("storage") { return :refused }
    if await navigator.storage.persisted() catch _ { false } { :agreed } else { :refused }
  }
}

pub var has_agreed = false
var has_asked = false

// Nothing waits for the answer.
pub action ask_once() {
  skip if running

  if @has_asked { return }
  @has_asked = true
  @has_agreed = await Keeper.ask() == :agreed
}

// The browser may have agreed on another visit or in another tab. Finding out asks nobody.
pub fn catch_up() { @has_agreed = await Keeper.look() == :agreed }
