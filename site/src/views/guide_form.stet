// The form that adds a guide, renames her, or records that she has left.
import page
import ../entries { Entry }
import ../guide_draft { Draft }
import ../logbook { Guide }
import ../store
import ./form_dialog { FormDialog }

// `first` is none for a new guide.
pub view GuideForm(first: Guide?, on.save: Guide, on.close) {
  var opened = first.map(guide_draft.from_guide) else Draft { id: page.uuid() }
  var draft = @opened

  fn save() {
    guide = @draft.finish(store.book) catch _ { return }
    if store.save(:guide(guide), first.map(it => Entry.guide(it))) { on.save(guide) }
  }

  <FormDialog
    title={if first is none { "New guide" } else { "Edit guide" }}
    accept="Save guide"
    check={() => { _ = @draft.finish(store.book) }}
    is_changed={@draft != @opened}
    on.submit={save()}
    on.close={on.close()}
  >
    <label>"Name" <input autocomplete="off" maxlength="60" value={edit @draft.name}/></label>
    if first is not none {
      <label>
        <input type="checkbox" role="switch" checked={edit @draft.is_active}/>"Still guiding here"
      </label>
      <small class="muted">
        "A guide who has left is never offered as crew, but her trips stay in the river's history."
      </small>
    }
  </FormDialog>
}
