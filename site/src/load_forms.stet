// The dialogs in which a technician adds a load, or edits or removes one.
import calls
import editing { Draft }
import text_search
import widgets/combobox { MultiSelect, Option }
import widgets/dialog { AlertDialog }
import ../../share/load { Kind, Load, Symbol }
import ../../share/typed
import ../../src/loads { ListedLoad }
import ./layout { Field }
import ./load_icon { LoadIcon }

pub view NewLoadDialog(all_loads: List<ListedLoad>, on.close) {
  var draft = Draft<Load>.blank()

  <AlertDialog class="load-dialog" aria-label="Add a load" on.close={on.close()}>
    // A form that edits needs a key for its record. This one is always for a new load, so any will
    // do.
    <form
      edits={edit @draft}
      key={1}
      on.submit={
        _ = await Server.loads.add(form)
        on.close()
      }
    >
      <h2>"Add a load"</h2>
      <LoadFields draft={edit @draft} others={all_loads}/>
      <footer>
        <button type="button" on.click={on.close()}>"Cancel"</button>
        <button class="primary">"Add"</button>
      </footer>
    </form>
  </AlertDialog>
}

pub view EditLoadDialog(listed: ListedLoad, all_loads: List<ListedLoad>, on.close) {
  var draft = Draft.of(listed.load)
  live decision = calls.deciding_on(listed)

  <AlertDialog class="load-dialog" aria-label="Edit a load" on.close={on.close()}>
    <form
      edits={edit @draft}
      key={listed.id}
      on.submit={
        await Server.loads.update(listed.id, form)
        on.close()
      }
    >
      <h2>"Edit a load"</h2>
      <LoadFields draft={edit @draft} others={all_loads.filter(other => other.id != listed.id)}/>
      <footer>
        <button
          type="button"
          class="ghost danger remove"
          on.click={
            if await dialog.confirm(
              "Remove {listed.load.name}?",
              accept: "Remove it",
              is_destructive: true,
            ) {
              await Server.loads.remove(@decision.seen)
            }
          }
        >
          "Remove"
        </button>
        <button type="button" on.click={on.close()}>"Cancel"</button>
        <button class="primary">"Save"</button>
      </footer>
    </form>
  </AlertDialog>
}

view LoadFields(edit draft: Draft<Load>, others: List<ListedLoad>) {
  live places = Set.of(others.map(other => Text(other.load.place))).keys()

  <div class="pair">
    <Field label="Name" value={edit @draft.name} required autofocus autocomplete="off"/>
    <Field label="Power in watts" value={edit @draft.watts} required inputmode="numeric"/>
    <Field label="Where it's switched off" value={edit @draft.place} required list="places"/>
    <Field label="Breaker, if any" value={edit @draft.breaker} autocomplete="off"/>
  </div>
  <datalist id="places">
    for place in @places { <option value={place}></option> }
  </datalist>
  <fieldset class="kinds" aria-label="Kind of load">
    for kind in Kind.all key kind {
      <label>
        <input
          type="radio"
          name="kind"
          aria-label={kind.label}
          value={kind.name}
          checked={edit @draft.kind}
        />
        <span>{kind.label}<small>{kind.meaning}</small></span>
      </label>
    }
  </fieldset>
  <NeedsField needs={edit @draft.needs} others={others}/>
  <fieldset class="symbols">
    <legend>"Picture"</legend>
    for symbol in Symbol.all key symbol {
      <label title={symbol.name}>
        <input
          type="radio"
          name="symbol"
          class="sr-only"
          aria-label={symbol.name}
          value={symbol.name}
          checked={edit @draft.symbol}
        />
        <LoadIcon symbol={symbol}/>
      </label>
    }
  </fieldset>
}

view NeedsField(edit needs: Draft<List<Text>>, others: List<ListedLoad>) {
  var search = ""
  live options = others.map(other => Option { value: other.id, label: other.load.name })

  // A load that someone has just removed keeps a chip, so that it can be taken out.
  live chosen = (@needs.value() else []).map(id => {
    @options.first_where(option => option.value == id)
      else Option { value: id, label: "A removed load" }
  })

  <div class="needs">
    <label for="needs">"Other loads that it needs"</label>
    <MultiSelect
      id="needs"
      chosen={@chosen}
      options={@options.filter(option => text_search.contains(option.label, @search))}
      form-part={edit @needs}
      form-problem={
        if not typed.shows_nothing(@search) {
          "Choose a load from the suggestions, or clear the text."
        }
      }
      on.search={@search = value}
      on.change={@needs.set(value.map(option => option.value))}
    />
  </div>
}
