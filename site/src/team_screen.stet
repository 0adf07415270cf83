// One team: its members, and the people who have asked to join.
import avatar { Avatar }
import editing { Draft }
import router
import widgets/dialog
import ../../src/membership { Applicant, Member }
import ../../src/rows { Name }
import ../../src/teams
import ./forms { Field, FormButtons, FormDialog }
import ./layout { Shell }

view TeamScreen(id: Text) at "/teams/{id}" in Shell {
  live team = await Server.membership.roster(id)
  var is_renaming = false

  <title>{@team.name}</title>
  <header>
    <h1>{@team.name}</h1>
    if @team.is_mine {
      <button on.click={@is_renaming = true}>"Rename"</button>
      if @team.members.size == 1 {
        <button on.click={await disband(id, @team.name)}>"Disband"</button>
      }
    } else if @team.have_asked {
      <button on.click={await Server.membership.stop_asking(id)}>"Take back my request"</button>
    } else {
      <button class="primary" on.click={await Server.membership.ask_to_join(id)}>
        "Ask to join"
      </button>
    }
  </header>
  if @team.have_asked {
    <p class="alert" role="status">
      "You've asked to join. The team's members can see your email address, and any of them can let you in."
    </p>
  }
  if not @team.applicants.is_empty() {
    <section id="applicants">
      <h2>"Asking to join"</h2>
      <ul class="list">
        for person in @team.applicants { <ApplicantRow team_id={id} person={person}/> }
      </ul>
    </section>
  }
  <section id="members">
    <h2>"Members"</h2>
    <ul class="list">
      for member in @team.members {
        <MemberRow
          team_id={id}
          member={member}
          may_remove={@team.is_mine and @team.members.size > 1}
        />
      }
    </ul>
  </section>
  if @is_renaming {
    <RenameDialog id={id} name={@team.name} on.close={@is_renaming = false}/>
  }
}

fn disband(id: Text, name: Text) {
  if await dialog.confirm("Disband {name}?", accept: "Disband team", is_destructive: true) {
    await Server.teams.disband(id)
    router.replace("/teams")
  }
}

view ApplicantRow(team_id: Text, person: Applicant) {
  <li>
    <Avatar name={person.name}/>
    <div><strong>{person.name}</strong><small>{person.email}</small></div>
    <button
      aria-label="Let {person.name} in"
      on.click={await Server.membership.let_in(team_id, person.id)}
    >
      "Let in"
    </button>
    <button
      class="ghost"
      aria-label="Decline {person.name}"
      on.click={await Server.membership.decline(team_id, person.id)}
    >
      "Decline"
    </button>
  </li>
}

view MemberRow(team_id: Text, member: Member, may_remove: Bool) {
  live deed: Text = if member.is_me { "Leave the team" } else { "Remove {member.name}" }
  live verb: Text = if member.is_me { "Leave" } else { "Remove" }

  <li>
    <Avatar name={member.name}/>
    <div><strong>{member.name}</strong></div>
    if may_remove {
      <button
        class="ghost"
        aria-label={@deed}
        on.click={
          if await dialog.confirm("{@deed}?", accept: @verb, is_destructive: true) {
            await Server.membership.remove(team_id, member.id)
          }
        }
      >
        {@verb}
      </button>
    }
  </li>
}

view RenameDialog(id: Text, name: Name, on.close) {
  var draft = Draft.of(name)

  <FormDialog title="Rename the team" on.close={on.close()}>
    <form
      edits={edit @draft}
      key={id}
      on.submit={
        await Server.teams.rename(id, form)
        on.close()
      }
    >
      <Field label="Team name" value={edit @draft} required autofocus/>
      <FormButtons submit="Save" on.cancel={on.close()}/>
    </form>
  </FormDialog>
}
