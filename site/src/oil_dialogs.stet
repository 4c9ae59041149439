// The forms that register an oil and correct one.
import editing { Draft }
import widgets/combobox
import widgets/dialog
import ../../share/varieties { Variety }
import ../../src/oils { Entry, Registered }
import ../../src/people { Person }
import ./accounts
import ./layout { Field }

pub view NewOilDialog(contest_id: Text, people: List<Person>, on.close) {
  var draft = Draft<Entry>.blank()

  <dialog.Dialog aria-label="Register an oil" on.close={on.close()}>
    <form
      edits={edit @draft}
      key={contest_id}
      on.submit={
        _ = await Server.oils.register(contest_id, form)
        on.close()
      }
    >
      <h2>"Register an oil"</h2>
      <OilFields entry={edit @draft} people={people}/>
      <footer>
        <button type="button" on.click={on.close()}>"Cancel"</button>
        <button class="primary">"Register"</button>
      </footer>
    </form>
  </dialog.Dialog>
}

pub view EditOilDialog(contest_id: Text, oil: Registered, people: List<Person>, on.close) {
  var draft = Draft.of(oil.entry)

  <dialog.Dialog aria-label="Correct an oil" on.close={on.close()}>
    <form
      edits={edit @draft}
      key={oil.id}
      on.submit={
        await Server.oils.correct(contest_id, oil.id, form)
        on.close()
      }
    >
      <h2>"Correct an oil"</h2>
      <OilFields entry={edit @draft} people={people} saved_account={oil.entry.grower_id}/>
      <footer>
        <button type="button" on.click={on.close()}>"Cancel"</button>
        <button class="primary">"Save"</button>
      </footer>
    </form>
  </dialog.Dialog>
}

view OilFields(edit entry: Draft<Entry>, people: List<Person>, saved_account: Text? = none) {
  var typed = ""

  <Field
    label="Oil"
    value={edit @entry.name}
    placeholder="Its name, or the grove's"
    required
    autofocus
  />
  <label>
    "Variety"
    <select value={edit @entry.variety}>
      for variety in Variety.all {
        <option value={variety.name}>{variety.label}</option>
      }
    </select>
  </label>
  <Field label="Grower" value={edit @entry.grower} required autocomplete="off"/>
  <label>
    "Grower's account"
    <combobox.SelectField
      aria-label="Grower's account"
      placeholder="Search by name or email"
      value={edit @entry.grower_id}
      options={accounts.matching(people, @typed)}
      saved={people.first_where(person => person.id == saved_account).map(accounts.option_for)}
      on.search={@typed = value}
    />
    <small>"Optional. It lets them read what the panel noticed in their oil."</small>
  </label>
}
