// The first screen: the user's own clocks and debts, and then every service.
import icons { Icon }
import locale
import ../../src/overview { MyClock, Owed }
import ./capability_list { Expected }
import ./holdups { FewNames }
import ./layout { Shell }
import ./my_clocks { explanation }
import ./my_questions { MyQuestions }
import ./service_forms { AnnounceDialog }
import ./service_table { ServiceTable }
import ./standing { StandingBadge, StandingMark }

view OverviewScreen() at "/" in Shell {
  live mine = await Server.overview.mine()
  var is_announcing = false

  <title>"Fair Notice"</title>
  <header>
    <hgroup>
      <h1>"Overview"</h1>
      <p>{locale.moment_date(@mine.now, :full)}</p>
    </hgroup>
    if not @mine.my_teams.is_empty() {
      <button class="primary" on.click={@is_announcing = true}>
        <Icon name={icons.plus}/>"Retire a service"
      </button>
    }
  </header>
  for it in @mine.my_teams if it.asking_to_join > 0 key it.team.id {
    <div class="alert primary">
      <a href="/teams/{it.team.id}">
        "{it.asking_to_join.with_noun("person is", "people are")} asking to join {it.team.name}"
      </a>
    </div>
  }
  if @mine.my_teams.is_empty() {
    <div class="empty">
      <p>"Teams own services and use them, so begin by joining yours or starting it."</p>
      <a class="button primary" href="/teams">"Find your team"</a>
    </div>
  } else {
    <MyQuestions asked={@mine.questions} now={@mine.now}/>
    <div class="columns">
      <Clocks clocks={@mine.clocks} now={@mine.now}/>
      if not @mine.owed.is_empty() { <OwedReplacements owed={@mine.owed} now={@mine.now}/> }
    </div>
  }
  <section>
    <h2>"All services"</h2>
    <ServiceTable services={@mine.services} now={@mine.now}/>
  </section>
  if @is_announcing {
    <AnnounceDialog my_teams={@mine.my_teams.map(it => it.team)} on.close={@is_announcing = false}/>
  }
}

view Clocks(clocks: [MyClock], now: Moment) {
  <section id="my-clocks">
    <h2>"Your clocks"</h2>
    if clocks.is_empty() {
      <p class="empty">
        "You have nothing to move. If your team uses a service below, open it and tick what you use."
      </p>
    }
    <ul class="list">
      for it in clocks key (it.clock.registration.service_id, it.clock.id) {
        <li class="entry">
          <StandingMark standing={it.clock.standing}/>
          <div>
            <a href="/services/{it.clock.registration.service_id}"><strong>{it.service}</strong></a>
            <span class="muted">" for {it.clock.name}"</span>
            <small>{explanation(it.service, it.clock)}</small>
          </div>
          <StandingBadge standing={it.clock.standing} now={now}/>
        </li>
      }
    </ul>
  </section>
}

view OwedReplacements(owed: [Owed], now: Moment) {
  <section id="owed">
    <h2>"Replacements you owe"</h2>
    <ul class="list">
      for it in owed key it.holdup.capability.id {
        capability = it.holdup.capability
        <li class="entry">
          <StandingMark standing={:waiting}/>
          <div>
            <a href="/services/{capability.service_id}">
              <strong>{capability.details.name}</strong>
            </a>
            <span class="muted">" in {it.service}"</span>
            <FewNames names={it.holdup.holds} prefix="Holds ">
              <small>"Holds {locale.list(it.holdup.holds)}"</small>
            </FewNames>
          </div>
          <Expected capability={capability} now={now}/>
        </li>
      }
    </ul>
  </section>
}
