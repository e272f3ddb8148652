// The parts of a sheet that several screens show.
import icons { Icon }
import widgets/dialog
import widgets/toasts
import ../../share/figures { Status }
import ../../src/review
import ../../src/sheet_list { ShownSheet }
import ../../src/sheets
import ./basis_watch
import ./reason_dialog { ReasonDialog }
import ./words

table tone(status: Status) -> Literal {
  :waiting                 => "warning"
  :returned                => "danger"
  :accepted                => "success"
  :withdrawn or :set_aside => "muted"
}

pub view StatusBadge(status: Status) {
  <span class="badge {tone(status)}">{words.status(status)}</span>
}

// A button for each thing that the viewer may do to the sheet.
pub view SheetButtons(sheet: ShownSheet) {
  live watch = basis_watch.watch(sheet.basis)
  live number = sheet.number
  var is_returning = false
  var is_setting_aside = false

  fn accept() {
    accepted = @number
    await Server.review.accept(@watch.seen())
    toasts.show("Sheet {accepted} is accepted.", kind: :success)
  }

  fn withdraw() {
    detail = "Its depth and its weights will never count. This can't be undone."
    if await dialog.confirm(
      "Withdraw sheet {@number}?",
      detail,
      accept: "Withdraw",
      is_destructive: true,
    ) {
      await Server.sheets.withdraw(@watch.seen())
    }
  }

  <div class="row sheet-buttons">
    if sheet.actions.has(:accept) {
      <button class="primary" aria-label="Accept sheet {@number}" on.click={await accept()}>
        <Icon name={icons.check}/>
        "Accept"
      </button>
    }
    if sheet.actions.has(:set_aside) {
      <button aria-label="Set aside sheet {@number}" on.click={@is_setting_aside = true}>
        "Set aside"
      </button>
    }
    if sheet.actions.has(:count_again) {
      <button
        aria-label="Count sheet {@number} again"
        on.click={await Server.review.count_again(@watch.seen())}
      >
        "Count it again"
      </button>
    }
    if sheet.actions.has(:send_back) {
      <button aria-label="Return sheet {@number}" on.click={@is_returning = true}>"Return"</button>
    }
    if sheet.actions.has(:correct) {
      <a class="button" href="/sheets/{@number}/correct" aria-label="Correct sheet {@number}">
        "Correct"
      </a>
    }
    if sheet.actions.has(:withdraw) {
      <button class="ghost" aria-label="Withdraw sheet {@number}" on.click={await withdraw()}>
        "Withdraw"
      </button>
    }
  </div>
  if @is_setting_aside {
    <ReasonDialog
      title="Set aside the reading on sheet {@number}"
      button="Set it aside"
      on.give={await Server.review.set_aside(@watch.seen(), value)}
      on.close={@is_setting_aside = false}
    >
      "Its depth will be left out of the stated range, and its weights will still count. The reason goes in the silo's logbook, which everyone can read."
    </ReasonDialog>
  }
  if @is_returning {
    <ReasonDialog
      title="Return sheet {@number} to {sheet.author}"
      button="Return it"
      on.give={await Server.review.send_back(@watch.seen(), value)}
      on.close={@is_returning = false}
    >
      "Its depth and its weights won't count until it's handed in again and accepted. Only {sheet.author} and the head miller see the reason."
    </ReasonDialog>
  }
}
