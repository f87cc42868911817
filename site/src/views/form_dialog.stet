// A form in a dialog, which asks before it throws away what's been typed.
import router
import widgets/dialog

pub view FormDialog(
  title: Str,
  accept: Str,
  problem: Str,
  is_changed: Bool,
  on.submit,
  on.close,
  children: view(),
  is_wide: Bool = false,
) {
  task guard_typing {
    run while is_changed

    await router.ask_before_leaving("Leave without saving?")
  }

  action leave() {
    skip if running

    if is_changed {
      if not await dialog.confirm(
        "Discard what you've entered?",
        accept: "Discard",
        decline: "Keep editing",
        is_destructive: true,
      ) {
        return
      }
    }

    await on.close()
  }

  <dialog.Dialog aria-label={title} class.wide-form={is_wide} on.close={leave()}>
    <form on.submit={on.submit()}>
      <h2>{title}</h2>
      children()
      <footer class="form-end">
        <p class="danger" role="alert">{problem}</p>
        <button type="button" on.click={leave()}>"Cancel"</button>
        <button class="primary">{accept}</button>
      </footer>
    </form>
  </dialog.Dialog>
}
