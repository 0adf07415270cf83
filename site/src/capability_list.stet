// A service's capabilities, each with its replacement or the lack of one.
import calls
import icons { Icon }
import locale
import widgets/dialog
import widgets/menus
import ../../src/board { Board }
import ../../src/capabilities { Capability, Directions, Replacement }
import ./capability_forms {
  AddCapabilityForm, CorrectionDialog, EditCapabilityDialog, RecordButton,
}
import ./words

// `on.record` is given the id of the capability whose replacement is ready.
pub view CapabilityList(board: Board, on.record: Text) {
  if board.capabilities.is_empty() {
    <p class="empty">
      if board.service.may_edit {
        "List each thing that this service does, so that teams can tick what they use."
      } else {
        "{board.service.owner} hasn't listed what this service does yet."
      }
    </p>
  }
  <ul id="capabilities" class="list">
    for capability in board.capabilities {
      <CapabilityRow board={board} capability={capability} on.record={on.record(capability.id)}/>
    }
  </ul>
  if board.service.may_edit { <AddCapabilityForm service_id={board.service.id}/> }
}

view CapabilityRow(board: Board, capability: Capability, on.record) {
  live ticked_by = board.teams.filter(team => team.registration.uses.has(capability.id))
  live users = @ticked_by.filter(team => team.standing is not :moved(_)).map(team => team.name)
  live is_replaced = capability.replacement is not none

  <li class="entry">
    <span class="mark" class.done={@is_replaced}>
      <Icon name={if @is_replaced { icons.check } else { icons.circle_dashed }}/>
    </span>
    <div>
      <strong>{capability.details.name}</strong>
      if not capability.details.description.is_blank() {
        <small>{capability.details.description}</small>
      }
      <small class="users">
        if @users.is_empty() { "No team uses this now" } else { "Used by {locale.list(@users)}" }
      </small>
    </div>
    <div class="row">
      if capability.replacement is some(replacement) {
        <ReplacedBy replacement={replacement}/>
      } else {
        <Expected capability={capability} now={board.now}/>
        if board.service.may_edit {
          <RecordButton capability={capability} on.record={on.record()}/>
        }
      }
      if board.service.may_edit {
        <CapabilityMenu capability={capability} may_remove={@ticked_by.is_empty()}/>
      }
    </div>
  </li>
}

view ReplacedBy(replacement: Replacement) {
  live guide = replacement.directions.guide
  live link = if @guide is some(address) { safe_href(address) } else { none }

  <p class="replaced-by">
    <span>
      "Use "
      if @link is some(link) {
        <a href={link} target="_blank" rel="noreferrer">{replacement.directions.name}</a>
      } else {
        {replacement.directions.name}
      }
    </span>

    // An earlier build saved addresses that can't be links.
    if @link is none and @guide is some(address) { <small class="address">{address}</small> }
    <small class="muted">"Ready since {words.date(replacement.arrived_at)}"</small>
  </p>
}

// When the owner expects a missing replacement.
pub view Expected(capability: Capability, now: Moment) {
  if capability.details.expected_on is some(date) {
    if locale.local_date(now) is some(today) and date < today {
      <span class="estimate badge danger">"Was expected {locale.date(date)}"</span>
    } else {
      <span class="estimate muted">"Expected {locale.date(date)}"</span>
    }
  } else {
    <span class="estimate muted">"No estimate yet"</span>
  }
}

view CapabilityMenu(capability: Capability, may_remove: Bool) {
  live name = capability.details.name
  live decision = calls.deciding_on(capability)
  var is_editing = false

  // These stand in if the replacement is withdrawn while it's being corrected.
  var correcting: Directions? = none

  action withdraw() {
    skip if running

    detail = "The teams that use it will have no deadline. Their notice starts again, in full, when you record another."
    if await dialog.confirm(
      "Withdraw the replacement for {@name}?",
      detail: detail,
      accept: "Withdraw",
      is_destructive: true,
    ) {
      await Server.capabilities.withdraw_replacement(@decision.seen)
    }
  }

  action remove() {
    skip if running

    if await dialog.confirm("Remove {@name}?", accept: "Remove", is_destructive: true) {
      await Server.capabilities.remove(@decision.seen)
    }
  }

  <menus.Menu class="more icon ghost" aria-label="More for {@name}">
    view label() { <Icon name={icons.ellipsis}/> }
    <menus.MenuItem on.click={@is_editing = true}>"Edit details or estimate"</menus.MenuItem>
    if capability.replacement is some(replacement) {
      <menus.MenuItem on.click={@correcting = replacement.directions}>
        "Correct the replacement"
      </menus.MenuItem>
      <menus.MenuItem on.click={withdraw()}>"Withdraw the replacement"</menus.MenuItem>
    }
    if may_remove {
      <menus.MenuItem on.click={remove()}>"Remove the capability"</menus.MenuItem>
    }
  </menus.Menu>
  if @is_editing {
    <EditCapabilityDialog capability={capability} on.close={@is_editing = false}/>
  }
  if @correcting is some(at_first) {
    <CorrectionDialog
      capability={capability}
      directions={capability.replacement?.directions else at_first}
      on.close={@correcting = none}
    />
  }
}
