// A form in a dialog, which says why it can't be saved, and asks before it throws away what's been
// typed.
import router
import widgets/dialog
import ../unfinished { Unfinished }

// `check` puts what's been entered to the form's rules. Nobody is told off for a form that she's
// still filling in, so it's called only once she has tried to save, and then after each change.
pub view FormDialog(
  title: Str,
  accept: Str,
  check: fn() fails Unfinished,
  is_changed: Bool,
  on.submit,
  on.close,
  children: view(),
  is_wide: Bool = false,
) {
  var was_submitted = false
  live complaint = if @was_submitted { complaint_of(check) } else { "" }

  fn submit() {
    @was_submitted = true
    on.submit()
  }

  task guard_typing {
    run while is_changed

    await router.ask_before_leaving("Leave without saving?")
  }

  action leave() {
    skip if running

    if is_changed {
      if not await dialog.confirm(
        "Discard what you've entered?",
        accept: "Discard",
        decline: "Keep editing",
        is_destructive: true,
      ) {
        return
      }
    }

    await on.close()
  }

  <dialog.Dialog aria-label={title} class.wide-form={is_wide} on.close={leave()}>
    <form on.submit={submit()}>
      <h2>{title}</h2>
      children()
      <footer class="form-end">
        <p class="danger" role="alert">{@complaint}</p>
        <button type="button" on.click={leave()}>"Cancel"</button>
        <button class="primary">{accept}</button>
      </footer>
    </form>
  </dialog.Dialog>
}

fn complaint_of(check: fn() fails Unfinished) -> Text {
  check() catch e { return e.reason }
  ""
}
