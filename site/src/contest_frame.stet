// Goes around each of a contest's screens, with its title and the links that suit this person.
import router
import ../../src/contests
import ./contest_parts { Byline, StageBadge }
import ./layout { Shell }

pub view ContestFrame(id: Text, children: view()) at "/contests/{id}" in Shell {
  live contest = await Server.contests.get(id)

  <title>{@contest.details.name}</title>
  <hgroup class="contest-title">
    <div class="row">
      <h1>{@contest.details.name}</h1>
      <StageBadge stage={@contest.stage}/>
    </div>
    <Byline contest={@contest}/>
  </hgroup>
  <nav class="contest-nav" aria-label="This contest">
    <PageLink
      to="/contests/{id}"
      section=""
      label={if @contest.stage is :closed { "Results" } else { "Overview" }}
    />
    if @contest.part is :steward {
      <PageLink to="/contests/{id}/oils" section="oils" label="Oils"/>
      <PageLink to="/contests/{id}/panel" section="panel" label="Panel"/>
      <PageLink to="/contests/{id}/pouring" section="pouring" label="Pouring"/>
    }
    if @contest.part is :judge {
      <PageLink to="/contests/{id}/card" section="card" label="My scorecard"/>
      if @contest.stage is :closed {
        <PageLink to="/contests/{id}/consistency" section="consistency" label="My consistency"/>
      }
    }
    if @contest.part is :steward and @contest.stage is not :closed {
      <PageLink to="/contests/{id}/settings" section="settings" label="Settings"/>
    }
  </nav>
  children()
}

view PageLink(to: Href, section: Str, label: Str) {
  <a href={to} aria-current={if (router.segments().get(2) else "") == section { "page" }}>
    {label}
  </a>
}
