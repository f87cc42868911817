// A guide who's being added or changed.
import ./logbook { Guide, Logbook, is_same_name }
import ./unfinished { Unfinished }

pub data Draft { id: Text, name: Text = "", is_active: Bool = true }

pub fn from_guide(guide: Guide) -> Draft {
  Draft { id: guide.id, name: guide.name, is_active: guide.is_active }
}

pub fn Draft.finish(self, book: Logbook) -> Guide fails Unfinished {
  claim succeeds
    == (not @name.trim().is_blank() and every other in book.guides {
      other.id == @id or not is_same_name(other.name, @name.trim())
    })

  claim if succeeds {
    result.id == @id and result.name == @name.trim() and result.is_active == @is_active
  }

  name = @name.trim()
  if name.is_blank() { fail Unfinished { reason: "Enter a name." } }

  // Two guides of one name would have each other's trips logged to them.
  if book.guides.any(it => it.id != @id and is_same_name(it.name, name)) {
    fail Unfinished { reason: "There's already a guide of that name." }
  }

  Guide { id: @id, name, is_active: @is_active }
}
