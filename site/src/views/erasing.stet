// The question that comes before anything is erased for good.
import widgets/dialog
import widgets/toasts
import ../store

// A yes is to the log as it was described, so it doesn't count if another tab has changed that.
pub fn confirm(title: Str, detail: Str, accept: Str, decline: Str = "Cancel") -> Bool {
  claim if result { dialog.confirm returned true }

  described = store.book
  if not await dialog.confirm(
    title,
    detail,
    accept: accept,
    decline: decline,
    is_destructive: true,
  ) {
    return false
  }

  if store.book == described and not store.is_unavailable { return true }
  toasts.show("Nothing was erased, because the log has just changed. Try again.", kind: :error)
  false
}
