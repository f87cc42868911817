// What adding from a backup would do, shown before anything is saved.
import widgets/dialog
import ../adding { Answer, Preview }
import ./add_question { Question }
import ./add_summary { Groups, Incoming }
import ./form_dialog { FormDialog }

const title = "Add from a backup"

// `on.add` gets the answers once none is lacking. Finishing the preview is left to whoever saves
// it, where a claim can see that.
pub view AddPreview(preview: Preview, on.add: Map<Text, Answer>, on.close) {
  if preview.verdicts.any(verdict => verdict.group() is :new | :repeat | :changed) {
    <AddForm preview={preview} on.add={on.add(value)} on.close={on.close()}/>
  } else {
    <dialog.Dialog aria-label={title} on.close={on.close()}>
      <form on.submit={on.close()}>
        <h2>{title}</h2>
        <p>"There's nothing to add or decide."</p>
        <Groups preview={preview}/>
        <footer><button>"Close"</button></footer>
      </form>
    </dialog.Dialog>
  }
}

view AddForm(preview: Preview, on.add: Map<Text, Answer>, on.close) {
  var answers = Map<Text, Answer>()
  live additions = preview.additions(@answers)
  live questions = preview.questions()

  fn submit() {
    match @questions.find_where(it => it.lacks_answer(@answers)) {
      some(at) => Window.scroll_to_row("questions", "{at}", 0.0)
      none => on.add(@answers)
    }
  }

  <FormDialog
    title={title}
    accept="Add"
    check={() => { _ = preview.finish(@answers) }}
    is_changed={not @answers.is_empty()}
    is_wide={not @questions.is_empty()}
    on.submit={submit()}
    on.close={on.close()}
  >
    <Groups preview={preview}/>
    <Incoming additions={@additions} here={preview.here}/>
    <div id="questions">
      for at, verdict in @questions key at row_height 420 {
        <Question verdict={verdict} preview={preview} answers={edit @answers}/>
      }
    </div>
  </FormDialog>
}
