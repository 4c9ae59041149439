// The first screen lists every contest.
import editing { Draft }
import icons { Icon }
import router
import widgets/dialog
import ../../src/account
import ../../src/contests { Details, Summary }
import ./contest_parts { Byline, ContestFields, StageBadge }
import ./drawings { Sprig }
import ./explainer { HowItWorks }
import ./layout { Shell }

view HomeScreen() at "/" in Shell {
  live all = await Server.contests.list()
  live is_steward = await Server.account.is_steward()
  var is_adding = false

  <header>
    <h1>"Contests"</h1>
    if @is_steward {
      <button class="primary" on.click={@is_adding = true}>
        <Icon name={icons.plus}/>
        "New contest"
      </button>
    }
  </header>
  if @all.is_empty() {
    <div class="empty">
      <Sprig/>
      <p>
        if @is_steward {
          "There are no contests yet. Start one, and then register the growers' oils."
        } else {
          "There are no contests yet. They'll appear here when a steward starts one."
        }
      </p>
    </div>
  }
  <ul class="contest-cards">
    for contest in @all { <ContestCard contest={contest}/> }
  </ul>
  <HowItWorks/>
  if @is_adding { <NewContestDialog on.close={@is_adding = false}/> }
}

view ContestCard(contest: Summary) {
  <li class="card contest-card">
    <div class="row">
      <h2><a href="/contests/{contest.id}">{contest.details.name}</a></h2>
      <StageBadge stage={contest.stage}/>
    </div>
    <Byline contest={contest}/>
    if not contest.winners.is_empty() {
      <p class="winner">
        <Icon name={icons.award}/>
        <span>"Won by " <strong>{contest.winners.join(" and ")}</strong></span>
      </p>
    }
    match contest.part {
      :steward => <p class="status primary">"You're the steward"</p>
      :judge => <p class="status primary">"You're on the panel"</p>
      :grower => <p class="status primary">"You have an oil entered"</p>
      :onlooker => {}
    }
  </li>
}

view NewContestDialog(on.close) {
  var draft = Draft<Details>.blank()

  <dialog.Dialog aria-label="Start a contest" on.close={on.close()}>
    <form
      edits={edit @draft}
      key={1}
      on.submit={
        id = await Server.contests.start(form)
        router.push("/contests/{id}")
      }
    >
      <h2>"Start a contest"</h2>
      <p class="muted">"You'll be its steward, so you'll know the glasses, and can't judge."</p>
      <ContestFields details={edit @draft}/>
      <footer>
        <button type="button" on.click={on.close()}>"Cancel"</button>
        <button class="primary">"Start the contest"</button>
      </footer>
    </form>
  </dialog.Dialog>
}
