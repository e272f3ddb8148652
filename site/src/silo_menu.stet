// What the head miller can do to a silo.
import calls { Seen }
import form_state
import icons { Icon }
import widgets/dialog
import widgets/menus { Menu, MenuItem, MenuLink }
import ../../share/standing { Standing }
import ../../src/fills
import ../../src/stock { Report }
import ./basis_watch
import ./emptying_fields { EmptyingFields }
import ./layout { Field }
import ./words

pub view SiloMenu(report: Report) {
  live watch = basis_watch.watch(report.basis, report.activity)
  var is_emptying = false
  var is_correcting = false

  action take_back_emptying() {
    skip if running

    // allow(unchecked-edit): the server checks the sheet that this question names.
    warning = Seen.of(report.warning_basis)
    var detail = "The earlier fill goes on, with its own readings, book figure and settings, and the sheets since then join it. Any later change to the book or the settings is dropped, and so is any that was moved to this fill."
    if warning.value.first_sheet is some(number) {
      detail += " Sheet {number} is the first since the emptying, so it may lack loads from before that. If it does, return it afterwards, so that they can be added."
    }

    if await dialog.confirm("Wasn't {report.silo.name} empty?", detail, accept: "Take it back") {
      await Server.fills.take_back_emptying(@watch.seen(), warning)
    }
  }

  <Menu aria-label="Manage">
    view label() { <Icon name={icons.settings_2}/> "Manage" }
    <MenuItem on.click={@is_correcting = true}>"Correct the book…"</MenuItem>
    <MenuItem on.click={@is_emptying = true}>"Declare it empty…"</MenuItem>
    if report.all_fills.size > 1 {
      <MenuItem on.click={take_back_emptying()}>"Take back the last emptying…"</MenuItem>
    }
    <MenuLink href="/silos/{report.silo.id}/settings">"Settings"</MenuLink>
  </Menu>
  if @is_correcting {
    <dialog.Dialog aria-label="Correct the book" on.close={@is_correcting = false}>
      <form
        id="correction"
        on.submit={
          await Server.fills.correct_book(@watch.seen(), form)
          @is_correcting = false
        }
      >
        <CorrectionFields standing={report.silo.standing}/>
        <footer>
          <button class="primary">"Correct it"</button>
          <button type="button" on.click={@is_correcting = false}>"Cancel"</button>
        </footer>
      </form>
    </dialog.Dialog>
  }
  if @is_emptying {
    <dialog.Dialog aria-label="Declare it empty" on.close={@is_emptying = false}>
      <form
        on.submit={
          await Server.fills.declare_empty(@watch.seen(), form)
          @is_emptying = false
        }
      >
        <EmptyingFields report={report} on.cancel={@is_emptying = false}/>
      </form>
    </dialog.Dialog>
  }
}

view CorrectionFields(standing: Standing) {
  <h2>"Correct the book"</h2>
  <p class="muted">
    "It says {words.tonnes(standing.book)}. "
    if standing.stated_range() is some(range) { "The readings allow {words.range(range)}. " }
    "A correction never moves the range, so if a weight on a sheet is wrong, return that sheet instead."
  </p>
  <Field label="New book figure (t)" name="figure" inputmode="decimal" required autofocus/>
  if standing.estimate() is some(weight) {
    <div>
      <button type="button" on.click={await form_state.enter("correction", "figure", "{weight}")}>
        "Use the estimate, {words.tonnes(weight)}"
      </button>
    </div>
  }
  <div><label>"Reason" <textarea name="reason" required></textarea></label></div>
}
