// Announcing that a service will be retired, and changing what was announced.
import editing { Draft }
import router
import ../../src/board { TeamName }
import ../../src/services { Details, Service }
import ./forms { Field, FormButtons, FormDialog, LongField }

pub view AnnounceDialog(my_teams: [TeamName], on.close) {
  var draft = Draft<Details>.blank()

  <FormDialog title="Announce a retirement" on.close={on.close()}>
    <form
      edits={edit @draft}
      key={"new"}
      on.submit={
        id = await Server.services.announce(form)
        router.push("/services/{id}?show=capabilities")
      }
    >
      <ServiceFields details={edit @draft}/>
      <label>
        "Owned by"
        <select name="owner_team_id">
          for team in my_teams { <option value={team.id}>{team.name}</option> }
        </select>
      </label>
      <FormButtons submit="Announce" on.cancel={on.close()}/>
    </form>
  </FormDialog>
}

pub view EditServiceDialog(service: Service, on.close) {
  var draft = Draft.of(service.details)

  <FormDialog title="Edit the service" on.close={on.close()}>
    <form
      edits={edit @draft}
      key={service.id}
      on.submit={
        await Server.services.update(service.id, form)
        on.close()
      }
    >
      <ServiceFields details={edit @draft}/>
      <FormButtons submit="Save" on.cancel={on.close()}/>
    </form>
  </FormDialog>
}

view ServiceFields(edit details: Draft<Details>) {
  <Field label="Service name" value={edit @details.name} required autofocus/>
  <LongField label="Why it's going (optional)" value={edit @details.description}/>
  <Field
    label="Days of notice"
    hint="Every team gets this long, from when its last replacement is ready. You can lengthen it later, but never shorten it."
    inputmode="numeric"
    value={edit @details.notice_days}
    required
  />
}
