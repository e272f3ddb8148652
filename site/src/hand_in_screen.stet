// Where a hand fills in a sheet. It's laid out for a phone, on top of a silo.
import editing { Draft }
import router
import widgets/toasts
import ../../share/texts { check_the_weights }
import ../../src/placing { Place }
import ../../src/sheets { Entry }
import ./basis_watch
import ./entry_fields { EntryFields, Neighbors }
import ./layout { Shell }

view HandInScreen(id: Text) at "/silos/{id}/hand-in" in Shell {
  live blank = await Server.sheets.blank(id)
  live watch = basis_watch.watch(@blank.basis, @blank.activity, message: check_the_weights)
  var draft = Draft<Entry>.blank()

  // A sheet that's handed in late has other neighbors, and may be in an earlier fill.
  live typed_place = Server.placing.of_new_sheet(id, @draft.measured_at.value())
  live place: Place? = if @draft.measured_at.value() is none { @blank.place } else { @typed_place }

  // `watch` starts afresh after a reload, so it couldn't stop weights that were typed before. With
  // this as the form's key, they're quoted instead of put back if the basis has changed.
  var basis_at_opening = @blank.basis

  <title>"A sheet for {@blank.silo}"</title>
  <main class="flow narrow">
    <h1>"A sheet for {@blank.silo}"</h1>
    <form
      edits={edit @draft}
      key={@basis_at_opening}
      on.submit={
        number = await Server.sheets.hand_in(@watch.seen(), form)
        form.reset()
        toasts.show("Sheet {number} is with the head miller.", kind: :success)
        router.push("/")
      }
    >
      <EntryFields entry={edit @draft} gauge={@place?.gauge else @blank.place.gauge}>
        if @place is some(place) { <Neighbors place={place}/> }
      </EntryFields>
      <footer>
        <button class="primary">"Hand in"</button>
        <button
          type="button"
          on.click={
            form.reset()
            router.push("/")
          }
        >
          "Cancel"
        </button>
      </footer>
    </form>
  </main>
}
