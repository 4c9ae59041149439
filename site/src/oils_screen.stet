// The steward's register of oils. For anyone else the query is refused.
import calls
import fields
import icons { Icon }
import extra/data_table
import widgets/dialog
import ../../src/contests
import ../../src/oils { Registered }
import ../../src/people
import ../../src/state { Stage }
import ./contest_frame { ContestFrame }
import ./oil_dialogs { EditOilDialog, NewOilDialog }
import ./oil_parts { ReprintWarning }

data OilRow { name: Text, grower: Text, variety: Text, id: Text }
OilRow is fields.Fields

fn OilRow.new(oil: Registered) -> OilRow {
  OilRow {
    name: oil.entry.name,
    grower: oil.entry.grower,
    variety: oil.entry.variety.label,
    id: oil.id,
  }
}

const columns = [
  data_table.column("name", "Oil", cell_class: "wrap"),
  data_table.column("grower", "Grower", cell_class: "wrap"),
  data_table.column("variety", "Variety"),
  data_table.column("repeat", "Pour twice", has_data: false),
  data_table.actions_column("Actions", width: 104),
]

view OilsScreen(id: Text) at "/contests/{id}/oils" in ContestFrame {
  live oils = await Server.oils.list(id)
  live contest = await Server.contests.get(id)
  live people = await Server.people.list()
  live table =
    data_table.table(@oils.map(oil => OilRow(oil)), row => row.id, columns, is_paged: false)
  var is_adding = false
  var editing_id: Text? = none

  <header>
    <hgroup>
      <h2>"Oils"</h2>
      <p>{totals(@oils)}</p>
    </hgroup>
    if @contest.stage is :preparing {
      <button class="primary" on.click={@is_adding = true}>
        <Icon name={icons.plus}/>
        "Register an oil"
      </button>
    }
  </header>
  if @contest.stage is :preparing { <ReprintWarning/> }
  <data_table.Table
    table={@table}
    label="Oils"
    empty="Register each oil as its grower brings it in."
  >
    view cell(row, field) {
      oil = @oils.first_where(it => it.id == row.id) else return
      match field {
        "repeat" => <RepeatSwitch contest_id={id} oil={oil} stage={@contest.stage}/>
        "actions" => <OilButtons
          contest_id={id}
          oil={oil}
          stage={@contest.stage}
          on.edit={@editing_id = row.id}
        />
        else => <bdi>{@table.cell_text(row, field)}</bdi>
      }
    }
  </data_table.Table>
  if @contest.stage is :preparing {
    <p class="muted">
      "Only you can see which oils are poured twice. Two or three repeats give a fair measure of the judges."
    </p>
  }
  if @is_adding {
    <NewOilDialog contest_id={id} people={@people} on.close={@is_adding = false}/>
  }
  if @oils.first_where(oil => oil.id == @editing_id) is some(oil) {
    <EditOilDialog
      key={oil.id}
      contest_id={id}
      oil={oil}
      people={@people}
      on.close={@editing_id = none}
    />
  }
}

fn totals(oils: [Registered]) -> Text {
  glasses = oils.sum(oil => oil.codes.size)
  repeats = glasses - oils.size
  "{oils.size.with_noun("oil", "oils")} in {glasses.with_noun("glass", "glasses")}, with {repeats.with_noun("repeat", "repeats")}"
}

view RepeatSwitch(contest_id: Text, oil: Registered, stage: Stage) {
  live saving = Server.oils.set_repeat.pending.last_where(call => call.args.oil_id == oil.id)

  <input
    type="checkbox"
    role="switch"
    aria-label="Pour {oil.entry.name} twice"
    disabled={stage is not :preparing}
    checked={@saving?.args.is_repeat else (oil.codes.size == 2)}
    on.change={Server.oils.set_repeat(contest_id, oil.id, checked)}
  />
}

view OilButtons(contest_id: Text, oil: Registered, stage: Stage, on.edit) {
  live decision = calls.deciding_on(oil)

  <div class="oil-buttons">
    if stage is not :closed {
      <button class="ghost icon" aria-label="Correct {oil.entry.name}" on.click={on.edit()}>
        <Icon name={icons.pencil}/>
      </button>
    }
    if stage is :preparing {
      <button
        class="ghost icon"
        aria-label="Withdraw {oil.entry.name}"
        on.click={
          question = "Withdraw {oil.entry.name}?"
          if await dialog.confirm(question, accept: "Withdraw", is_destructive: true) {
            await Server.oils.withdraw(contest_id, @decision.seen)
          }
        }
      >
        <Icon name={icons.trash_2}/>
      </button>
    }
  </div>
}
