// Refuses a change of height that would leave one of a fill's depths below the floor.
import calls
import ../share/units { Height, in_meters }
import ./ledger { Ledger }

// What would give the sheets another height. An emptying only does so for those up to its time.
pub type Cause = new_settings | emptying(Moment) | take_back

// The refusal names the first such sheet.
pub fn check_depths_fit(ledger: Ledger, height: Height, cause: Cause) {
  claim succeeds == every (_, sheet) in ledger.sheets {
    (cause is :emptying(at) and sheet.figures.measured_at > at) or sheet.figures.depth <= height
  }

  (number, too_deep) = ledger.sheets.first_where(((_, sheet)) => {
    is_later = cause is :emptying(at) and sheet.figures.measured_at > at
    not is_later and sheet.figures.depth > height
  }) else return

  found = "Sheet {number} has a depth of {in_meters(too_deep.figures.depth)}"
  advice = "Have that sheet corrected or withdrawn first."
  fail match cause {
    :new_settings =>
      calls.invalid("{found}, which would be below the floor.", field: "gauge.height")
    :emptying(_) => calls.invalid(
      "{found}, and the old wheat's height would be {in_meters(height)}. {advice}",
      field: "changes_for",
    )
    :take_back =>
      calls.invalid("{found}, and the earlier fill's height is {in_meters(height)}. {advice}")
  }
}
