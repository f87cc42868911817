// The form that adds a guide, renames her, or records that she has left.
import page
import ../entries { Entry }
import ../logbook { Guide, is_same_name }
import ../store
import ./form_dialog { FormDialog }

// `first` is none for a new guide.
pub view GuideForm(first: Guide?, on.save: Guide, on.close) {
  var id = first?.id else page.uuid()
  var name: Text = first?.name else ""
  var is_active = first?.is_active else true
  var was_refused = false
  live problem = problem_with(@id, @name.trim())

  fn save() {
    @was_refused = true
    if not @problem.is_empty() { return }
    guide = Guide { id: @id, name: @name.trim(), is_active: @is_active }
    if store.save(:guide(guide), first.map(it => Entry.guide(it))) { on.save(guide) }
  }

  <FormDialog
    title={if first is none { "New guide" } else { "Edit guide" }}
    accept="Save guide"
    problem={if @was_refused { @problem } else { "" }}
    is_changed={@name != (first?.name else "") or @is_active != (first?.is_active else true)}
    on.submit={save()}
    on.close={on.close()}
  >
    <label>"Name" <input autocomplete="off" maxlength="60" value={edit @name}/></label>
    if first is not none {
      <label>
        <input type="checkbox" role="switch" checked={edit @is_active}/>"Still guiding here"
      </label>
      <small class="muted">
        "A guide who has left is never offered as crew, but her trips stay in the river's history."
      </small>
    }
  </FormDialog>
}

// Two guides of one name would have each other's trips logged to them.
fn problem_with(id: Str, name: Str) -> Text {
  if name.is_blank() { return "Enter a name." }
  is_taken = store.book.guides.any(it => it.id != id and is_same_name(it.name, name))
  if is_taken { "There's already a guide of that name." } else { "" }
}
