// The owner's forms for a capability and for its replacement.
import editing { Draft }
import locale
import ../../share/notice
import ../../src/board { Board }
import ../../src/capabilities { Capability, Directions }
import ./forms { Field, FormButtons, FormDialog, LongField }

pub view AddCapabilityForm(service_id: Text) {
  <form
    class="row"
    on.submit={
      _ = await Server.capabilities.add(service_id, form)
      form.reset()
    }
  >
    <div>
      <input
        name="name"
        aria-label="New capability"
        placeholder="Something that the service does"
        required
        autocomplete="off"
      />
    </div>
    <button>"Add capability"</button>
  </form>
}

pub view EditCapabilityDialog(capability: Capability, on.close) {
  var draft = Draft.of(capability.details)

  <FormDialog title="Edit the capability" on.close={on.close()}>
    <form
      edits={edit @draft}
      key={capability.id}
      on.submit={
        await Server.capabilities.update(capability.service_id, capability.id, form)
        on.close()
      }
    >
      <Field label="Name" value={edit @draft.name} required autofocus/>
      <LongField label="What it does (optional)" value={edit @draft.description}/>
      <Field
        label="Replacement expected (optional)"
        hint="This helps teams plan. It doesn't start any clock."
        type="date"
        value={edit @draft.expected_on}
      />
      <FormButtons submit="Save" on.cancel={on.close()}/>
    </form>
  </FormDialog>
}

pub view RecordButton(capability: Capability, on.record) {
  <button
    class="small"
    aria-label="Record replacement for {capability.details.name}"
    on.click={on.record()}
  >
    "Record replacement"
  </button>
}

pub view RecordDialog(board: Board, capability: Capability, on.close) {
  live starting =
    board.holdups.filter(it => it.capability.id == capability.id).flat_map(it => it.would_start)
  var draft = Draft<Directions>.blank()

  <FormDialog title="A replacement for {capability.details.name} is ready" on.close={on.close()}>
    <form
      edits={edit @draft}
      key={capability.id}
      on.submit={
        await Server.capabilities.record_replacement(capability.service_id, capability.id, form)
        on.close()
      }
    >
      <DirectionFields directions={edit @draft}/>
      <p class="alert">
        if @starting.is_empty() {
          "This won't start any team's clock yet."
        } else {
          "This starts {notice.in_days(board.service.details.notice_days)} of notice for {locale.list(@starting)}, from now."
        }
      </p>
      <FormButtons submit="Record as ready" on.cancel={on.close()}/>
    </form>
  </FormDialog>
}

pub view CorrectionDialog(capability: Capability, directions: Directions, on.close) {
  var draft = Draft.of(directions)

  <FormDialog title="Correct the name or link" on.close={on.close()}>
    <form
      edits={edit @draft}
      key={capability.id}
      on.submit={
        await Server.capabilities.correct_replacement(capability.service_id, capability.id, form)
        on.close()
      }
    >
      <DirectionFields directions={edit @draft}/>
      <p class="alert warning">
        "A new name restarts the clocks of the teams that use {capability.details.name}, even if it only mends a typo. Changing its case, its spacing or the link doesn't."
      </p>
      <FormButtons submit="Save" on.cancel={on.close()}/>
    </form>
  </FormDialog>
}

view DirectionFields(edit directions: Draft<Directions>) {
  <Field label="What to use instead" value={edit @directions.name} required autofocus/>
  <Field label="Migration guide (optional)" placeholder="https://" value={edit @directions.guide}/>
}
