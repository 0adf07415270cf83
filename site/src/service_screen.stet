// Everything about one service.
import calls
import icons { Icon }
import router
import widgets/dialog
import widgets/menus
import widgets/tabs
import ../../src/board { Board }
import ../../src/reach
import ../../src/services { Announcement }
import ./ask_dialog { AskButton }
import ./capability_forms { RecordDialog }
import ./capability_list { CapabilityList }
import ./clock_table { ClockTable }
import ./history_list { HistoryList }
import ./holdups { HoldupRow }
import ./layout { Shell }
import ./my_clocks { MyClocks }
import ./question_table { QuestionTable }
import ./service_forms { EditServiceDialog }
import ./shutdown_dialog { ShutdownButton }
import ./summary { Summary }
import ./words

table Part     | label: Str {
  teams        | "Deadlines"
  questions    | "Asked"
  capabilities | "Capabilities"
  history      | "History"
}

view ServiceScreen(id: Text, edit show: Part = :teams) at "/services/{id}" in Shell {
  live board = await Server.board.one(id)
  live out_of_reach = await Server.reach.out_of_reach(id)
  live service = @board.service

  // The dialog belongs to the screen, since someone else's change can take away its button.
  var recording_id: Text? = none
  live recording = @board.capabilities.first_where(it => it.id == @recording_id)

  <title>{@service.details.name}</title>
  <header>
    <hgroup>
      <h1>{@service.details.name}</h1>
      <p>
        "Owned by "<a href="/teams/{@service.owner_team_id}">{@service.owner}</a>
        " · Announced {words.date(@service.announced_at)}"
      </p>
    </hgroup>
    if @service.may_edit {
      <AskButton board={@board}/>
      <ShutdownButton board={@board} out_of_reach={@out_of_reach}/>
      <OwnerMenu board={@board}/>
    }
  </header>
  if not @service.details.description.is_blank() {
    <p class="description">{@service.details.description}</p>
  }
  <Summary board={@board}/>
  if @service.shut_down_at is none { <MyClocks board={@board}/> }
  if not @board.holdups.is_empty() {
    <section id="holdups">
      <h2>"Holding clocks still"</h2>
      <ul class="list">
        for holdup in @board.holdups key holdup.capability.id {
          <HoldupRow
            board={@board}
            holdup={holdup}
            on.record={@recording_id = holdup.capability.id}
          />
        }
      </ul>
    </section>
  }
  <div class="stack">
    <tabs.Tabs
      id="parts"
      aria-label="Details"
      items={Part.all}
      selected={@show}
      on.select={@show = value}
    >
      view label(part) { {part.label} }
    </tabs.Tabs>
    <tabs.Panel id="parts" class="stack">
      match @show {
        :teams => <ClockTable board={@board} out_of_reach={@out_of_reach}/>
        :questions => <QuestionTable board={@board} out_of_reach={@out_of_reach}/>
        :capabilities => <CapabilityList board={@board} on.record={@recording_id = value}/>
        :history => <HistoryList service_id={id}/>
      }
    </tabs.Panel>
  </div>
  if @service.may_edit and @recording is some(capability) {
    <RecordDialog board={@board} capability={capability} on.close={@recording_id = none}/>
  }
}

view OwnerMenu(board: Board) {
  live service = board.service
  live decision = calls.deciding_on(Announcement {
    id: @service.id,
    details: @service.details,
    capabilities: board.capabilities,
    asked: board.questions.map(it => it.id).sorted(),
  })

  var is_editing = false

  action delete() {
    skip if running

    if await dialog.confirm(
      "Delete {@service.details.name}?",
      accept: "Delete",
      is_destructive: true,
    ) {
      await Server.services.delete(@decision.seen)
      router.replace("/")
    }
  }

  <menus.Menu class="icon" aria-label="Manage the service">
    view label() { <Icon name={icons.ellipsis}/> }
    <menus.MenuItem on.click={@is_editing = true}>"Edit details or notice"</menus.MenuItem>
    if board.teams.is_empty() {
      <menus.MenuItem on.click={delete()}>"Delete the service"</menus.MenuItem>
    }
  </menus.Menu>
  if @is_editing {
    <EditServiceDialog service={@service} on.close={@is_editing = false}/>
  }
}
