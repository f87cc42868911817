// The simulated browser has no `navigator.storage`, so without this, a test that opens Setup or
// changes a log has to run in Chromium.
import tasks
import ../keeping { Keeper }

pub type Reply = agrees | refuses | keeps_quiet

pub data FakeKeeper { reply: Reply = :refuses, has_agreed: Bool = false }

pub FakeKeeper is Keeper {
  fn ask(edit self) -> Keeper.ask {
    if @reply == :keeps_quiet { _ = tasks.sleep(1000h) }
    @has_agreed = @reply == :agrees
    if @has_agreed { :agreed } else { :refused }
  }

  fn look(self) -> Keeper.look {
    if @has_agreed { :agreed } else { :refused }
  }
}
