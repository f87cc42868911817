// The form for a stretch: its gauge, the outfitter's rule for experience, and its rapids.
import icons { Icon }
import page
import extra/sortable { Sortable }
import ../levels { Unit }
import ../logbook { Grade, Logbook }
import ../stretch_draft { Draft, Line }
import ./form_dialog { FormDialog }

pub fn new_draft() -> Draft { stretch_draft.blank(page.uuid(), page.uuid()) }

// `book` is the log that the stretch is to go into. The form says what's wrong with a draft, and
// leaves finishing it to whoever saves it, where a claim can see that.
pub view StretchForm(
  title: Str,
  first: Draft,
  book: Logbook,
  on.save: Draft,
  on.close,
  children: view(),
) {
  var draft = first

  <FormDialog
    title={title}
    accept="Save stretch"
    check={() => { _ = @draft.finish(book) }}
    is_changed={@draft != first}
    is_wide={true}
    on.submit={on.save(@draft)}
    on.close={on.close()}
  >
    children()
    <GaugeFields draft={edit @draft} is_unit_fixed={@draft.has_trips(book)}/>
    <PolicyFields draft={edit @draft}/>
    <RapidFields draft={edit @draft} book={book}/>
  </FormDialog>
}

view GaugeFields(edit draft: Draft, is_unit_fixed: Bool) {
  <div class="fields">
    <label>
      "Name of the stretch" <input autocomplete="off" maxlength="60" value={edit @draft.name}/>
    </label>
    <label>
      "The gauge reads in"
      <select disabled={is_unit_fixed} value={@draft.unit} on.change={@draft.choose_unit(value)}>
        for unit in Unit.all {
          <option value={unit.name}>{unit.label}</option>
        }
      </select>
    </label>
    <label>
      "Map's bands ({@draft.unit.symbol} each)"
      <input inputmode="decimal" value={edit @draft.band_height}/>
    </label>
  </div>
}

view PolicyFields(edit draft: Draft) {
  <hgroup>
    <h3>"What counts as experience"</h3>
    <p>"A guide is current with enough recent trips here, this close to today's reading."</p>
  </hgroup>
  <div class="fields">
    <label>
      "Lower by up to ({@draft.unit.symbol})" <input inputmode="decimal" value={edit @draft.below}/>
    </label>
    <label>
      "Higher by up to ({@draft.unit.symbol})"
      <input inputmode="decimal" value={edit @draft.above}/>
    </label>
    <label>"Within (days)" <input inputmode="numeric" value={edit @draft.recent_days}/></label>
    <label>"Trips needed" <input inputmode="numeric" value={edit @draft.trips_needed}/></label>
  </div>
}

view RapidFields(edit draft: Draft, book: Logbook) {
  fn add_line() {
    id = page.uuid()
    @draft.lines.push(Line { id })
    Window.focus("rapid-{id}")
  }

  <hgroup>
    <h3>"Rapids"</h3>
    <p>
      "Put them in the order that a boat meets them. One with trips on record can't be removed."
    </p>
  </hgroup>
  <Sortable
    items={@draft.lines}
    id={line => line.id}
    name={line => line.name}
    label="Rapids"
    by_handle_only={true}
    on.move={value.apply(edit @draft.lines, line => line.id)}
  >
    view row(line) {
      at = @draft.lines.find_where(it => it.id == line.id) else return
      <div class="rapid">
        <input
          id="rapid-{line.id}"
          aria-label="Name of rapid {at + 1}"
          placeholder="Name"
          autocomplete="off"
          maxlength="40"
          value={edit @draft.lines[at].name}
        />
        <select aria-label="Class of rapid {at + 1}" value={edit @draft.lines[at].grade}>
          for grade in Grade.all {
            <option value={grade.name}>"Class {grade.numeral}"</option>
          }
        </select>
        <button
          type="button"
          class="ghost icon"
          aria-label="Remove rapid {at + 1}"
          disabled={@draft.has_history(line.id, book)}
          on.click={@draft.lines.retain(it => it.id != line.id)}
        >
          <Icon name={icons.x}/>
        </button>
      </div>
    }
  </Sortable>
  <div>
    <button type="button" on.click={add_line()}><Icon name={icons.plus}/>"Add a rapid"</button>
  </div>
}
