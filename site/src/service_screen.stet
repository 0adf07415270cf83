// Everything about one service.
import icons { Icon }
import router
import widgets/dialog
import widgets/menus
import ../../src/services { Service }
import ./layout { Shell }
import ./service_forms { EditServiceDialog }
import ./words
import ../../src/board

view ServiceScreen(id: Text) at "/services/{id}" in Shell {
  live board = await Server.board.one(id)
  live service = @board.service

  <title>{@service.details.name}</title>
  <header>
    <hgroup>
      <h1>{@service.details.name}</h1>
      <p>
        "Owned by "<a href="/teams/{@service.owner_team_id}">{@service.owner}</a>
        " · Announced {words.date(@service.announced_at)}"
      </p>
    </hgroup>
    if @service.may_edit { <OwnerMenu service={@service}/> }
  </header>
  if not @service.details.description.is_blank() {
    <p class="description">{@service.details.description}</p>
  }
  <p id="promise">{words.days(@service.details.notice_days)}</p>
}

view OwnerMenu(service: Service) {
  var is_editing = false

  action delete() {
    skip if running

    if await dialog.confirm(
      "Delete {service.details.name}?",
      accept: "Delete",
      is_destructive: true,
    ) {
      await Server.services.delete(service.id)
      router.replace("/")
    }
  }

  <menus.Menu class="icon" aria-label="Manage the service">
    view label() { <Icon name={icons.ellipsis}/> }
    <menus.MenuItem on.click={@is_editing = true}>"Edit details or notice"</menus.MenuItem>
    <menus.MenuItem on.click={delete()}>"Delete the service"</menus.MenuItem>
  </menus.Menu>
  if @is_editing {
    <EditServiceDialog service={service} on.close={@is_editing = false}/>
  }
}
