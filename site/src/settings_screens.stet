// Where the head miller adds a silo, and changes its settings.
import editing { Draft }
import router
import ../../share/gauge { Tolerances }
import ../../src/silos { Settings }
import ./layout { Field, Shell }

view NewSiloScreen() at "/silos/new" in Shell {
  var draft = Draft<Settings>.blank()

  <title>"Add a silo"</title>
  <main class="flow narrow">
    <h1>"Add a silo"</h1>
    <form
      edits={edit @draft}
      key={1}
      on.submit={
        zero_blank_tolerances(edit @draft.gauge.tolerances)
        id = await Server.silos.add(form)
        form.reset()
        router.push("/silos/{id}")
      }
    >
      <SettingsFields settings={edit @draft}/>
      <Field
        label="Opening book figure (t)"
        hint="What the books say that it holds, before its first sheet."
        name="opening_book"
        inputmode="decimal"
        value="0"
        required
      />
      <footer>
        <button class="primary">"Add silo"</button>
        <button type="button" on.click={router.push("/")}>"Cancel"</button>
      </footer>
    </form>
  </main>
}

view SettingsScreen(id: Text) at "/silos/{id}/settings" in Shell {
  live saved = await Server.silos.settings_of(id)
  var draft = Draft.of(@saved)

  <title>"Settings for {@saved.name}"</title>
  <main class="flow narrow">
    <hgroup>
      <h1>"Settings for {@saved.name}"</h1>
      <p>"Every sheet of the present fill is worked out again. Earlier fills stay as they are."</p>
    </hgroup>
    <form
      edits={edit @draft}
      key={id}
      on.submit={
        zero_blank_tolerances(edit @draft.gauge.tolerances)
        await Server.silos.change(id, form)
        router.push("/silos/{id}")
      }
    >
      <SettingsFields settings={edit @draft}/>
      <label><input type="checkbox" role="switch" checked={edit @draft.is_in_use}/> "In use"</label>
      <footer>
        <button class="primary">"Save"</button>
        <button type="button" on.click={router.push("/silos/{id}")}>"Cancel"</button>
      </footer>
    </form>
  </main>
}

view SettingsFields(edit settings: Draft<Settings>) {
  <div class="pair">
    <Field label="Name" value={edit @settings.name} required/>
    <Field label="Wheat" placeholder="Optional" value={edit @settings.wheat}/>
  </div>
  <Field
    label="Height (m)"
    hint="From the floor up to where the tape is read."
    inputmode="decimal"
    value={edit @settings.gauge.height}
    required
  />
  <Field
    label="Weight per meter (t)"
    hint="What one meter of this wheat weighs in this silo."
    inputmode="decimal"
    value={edit @settings.gauge.weight_per_meter}
    required
  />
  <Field
    label="Measuring error (± m)"
    hint="The most that a depth can be off, either way. Allow for the heap, and not just the tape."
    inputmode="decimal"
    value={edit @settings.gauge.measuring_error}
    required
  />
  <Field
    label="Tolerance on weight per meter (± %)"
    hint="The most that uneven packing can put that weight off. Blank means 0."
    inputmode="decimal"
    placeholder="0"
    value={edit @settings.gauge.tolerances.per_meter}
  />
  <Field
    label="Tolerance on weights in (± %)"
    hint="The most that a load in can be off. Allow for what's lost, and not just the scale."
    inputmode="decimal"
    placeholder="0"
    value={edit @settings.gauge.tolerances.moved_in}
  />
  <Field
    label="Tolerance on weights out (± %)"
    hint="The most that a load out can be off."
    inputmode="decimal"
    placeholder="0"
    value={edit @settings.gauge.tolerances.moved_out}
  />
}

// A form refuses a blank number that isn't an optional, so this goes before it's sent.
fn zero_blank_tolerances(edit tolerances: Draft<Tolerances>) {
  if tolerances.per_meter.text().is_blank() { tolerances.per_meter.set(0) }
  if tolerances.moved_in.text().is_blank() { tolerances.moved_in.set(0) }
  if tolerances.moved_out.text().is_blank() { tolerances.moved_out.set(0) }
}
