// What the server saves, and the rules that it follows. Rows are held in memory, and each change is
// synced to a log on disk before the reply is sent.
import server/members
import server/private_rows { Private }
import server/saved_state
import server/store
import ./promises
import ./references
import ./roles { Role }
import ./rows {
  AnswerDateIndexes, Capability, DeadlineIndexes, Event, JoinRequest, Question, Registration,
  Service, Team, TeamIndexes, Told,
}
import ./rules

pub type UserName = Text
  where not it.is_blank() and it.char_count() <= 100, "Enter a name of up to 100 characters."

pub type State {
  // By user id. Show these to others, and not email addresses.
  pub names: store.Table<Text, UserName> = store.Table(),
  pub teams: store.Table<Text, Team, store.InMemory, TeamIndexes> = store.Table(),  // by id

  // By team and user. Each is private to its team.
  pub join_requests: store.Table<(Text, Text), Private<JoinRequest>> = store.Table(),

  pub services: store.Table<Text, Service> = store.Table(),  // by id

  // By service and id.
  pub capabilities: store.Table<(Text, Text), Capability> = store.Table(),

  // By service and team.
  pub registrations: store.Table<(Text, Text), Registration> = store.Table(),
  pub questions: store.Table<(Text, Text), Question> = store.Table(),
  pub told_deadlines: store.Table<(Text, Text), Told, store.InMemory, DeadlineIndexes> =
    store.Table(),
  pub told_answer_dates: store.Table<(Text, Text), Told, store.InMemory, AnswerDateIndexes> =
    store.Table(),

  // By service and id.
  pub history: store.Table<(Text, Text), Event> = store.Table(),
}

// Earlier builds saved these tables under other names.
pub State is store.Tables {
  told_deadlines as "told"
  told_answer_dates as "chased"
}

pub const database = saved_state.Database<State>.new()

// Users sign in with an email address that they've shown is theirs. Their session is in a cookie.
pub const store_options: saved_state.Options = saved_state.Options {
  members: members.Options {
    token_transport: :cookie,
    names: :confirmed_emails,
    // So that an admin who leaves can be removed by another. Any admin can then demote or disable
    // the rest.
    top_role: Role.admin.rank(),
  },
}

pub State is saved_state.Stored {
  keeps_members = true
  keeps_jobs = true
  staff_role = Role.staff.rank()  // The lowest rank for an export that takes `Staff`.

  // This runs after every change, whichever mutation, job or sign-up made it. If a rule is broken,
  // nothing is saved. rules.stet spells each one out, and rules.tests breaks each on purpose.
  fn rules(before: State, after: State, edit tx: saved_state.Tx) {
    // A new table won't compile until it's listed here. Give it a rule, or write `name: _`.
    State {
      names,
      teams: _,
      join_requests: _,
      services: _,
      capabilities: _,
      registrations: _,
      questions: _,
      told_deadlines: _,
      told_answer_dates: _,
      history: _,
    } = after

    // ## People and teams

    only_own_name = names.all_changes(before.names, (member_id, _, _) => member_id == tx.user_id)
    tx.guard_rule(
      "only staff can set someone else's name",
      only_own_name or tx.role >= Role.staff.rank(),
    )

    members_run_teams =
      tx.keeps_rule("only its members change a team", rules.members_run_teams(before, after, tx))
    proved require members_run_teams

    no_team_is_abandoned = tx.keeps_rule(
      "a team is left with someone who can sign in",
      rules.no_team_is_abandoned(before, after, tx),
    )
    proved require no_team_is_abandoned

    people_choose_their_teams = tx.keeps_rule(
      "nobody is put in a team without asking",
      rules.people_choose_their_teams(before, after, tx),
    )
    proved require people_choose_their_teams

    requests_go_to_their_team = tx.keeps_rule(
      "a request belongs to the team that was asked",
      rules.requests_go_to_their_team(before, after),
    )
    proved require requests_go_to_their_team

    people_ask_for_themselves = tx.keeps_rule(
      "nobody asks to join for someone else",
      rules.people_ask_for_themselves(before, after, tx),
    )
    proved require people_ask_for_themselves

    // ## Services and their notice

    owners_run_services = tx.keeps_rule(
      "only its owner changes a service",
      rules.owners_run_services(before, after, tx),
    )
    proved require owners_run_services

    capabilities_are_few = tx.keeps_rule(
      "a service's capabilities are limited",
      rules.capabilities_are_few(before, after),
    )
    proved require capabilities_are_few

    notice_only_grows =
      tx.keeps_rule("notice is never shortened", rules.notice_only_grows(before, after))
    proved require notice_only_grows

    replacements_arrive_now = tx.keeps_rule(
      "a replacement is never backdated",
      rules.replacements_arrive_now(before, after, tx),
    )
    proved require replacements_arrive_now

    replacements_keep_their_names = tx.keeps_rule(
      "a replacement with a new name arrives anew",
      rules.replacements_keep_their_names(before, after, tx),
    )
    proved require replacements_keep_their_names

    new_guides_are_links =
      tx.keeps_rule("a guide's new address is a link", rules.new_guides_are_links(before, after))
    proved require new_guides_are_links

    // ## Ticks, questions and answers

    teams_speak_for_themselves = tx.keeps_rule(
      "only a team says what it uses, or that it has moved",
      rules.teams_speak_for_themselves(before, after, tx),
    )
    proved require teams_speak_for_themselves

    owners_ask_once = tx.keeps_rule(
      "only its owner asks about a service, and the question stands",
      rules.owners_ask_once(before, after, tx),
    )
    proved require owners_ask_once

    questions_run_their_time = tx.keeps_rule(
      "a silent team's question stands until its answer date",
      rules.questions_run_their_time(before, after, tx),
    )
    proved require questions_run_their_time

    teams_answer_for_themselves = tx.keeps_rule(
      "only a team answers for itself",
      rules.teams_answer_for_themselves(before, after, tx),
    )
    proved require teams_answer_for_themselves

    silent_teams_can_tick = tx.keeps_rule(
      "a silent team has something to tick",
      rules.silent_teams_can_tick(before, after),
    )
    proved require silent_teams_can_tick

    // ## Shutting down

    shutdowns_are_fair = tx.keeps_rule(
      "no team is cut off before its notice is over",
      rules.shutdowns_are_fair(before, after, tx),
    )
    proved require shutdowns_are_fair

    shutdowns_wait_for_answers = tx.keeps_rule(
      "no asked team is cut off before its answer date",
      rules.shutdowns_wait_for_answers(before, after),
    )
    proved require shutdowns_wait_for_answers

    announcements_give_notice = tx.keeps_rule(
      "a service runs for the promised days after it's announced",
      rules.announcements_give_notice(before, after, tx),
    )
    proved require announcements_give_notice

    shutdowns_come_last = tx.keeps_rule(
      "a shutdown isn't dated before another change",
      rules.shutdowns_come_last(before, after, tx),
    )
    proved require shutdowns_come_last

    shutdowns_are_final =
      tx.keeps_rule("a shutdown is final", rules.shutdowns_are_final(before, after))
    proved require shutdowns_are_final

    // ## The history

    history_is_honest =
      tx.keeps_rule("history is never rewritten", rules.history_is_honest(before, after, tx))
    proved require history_is_honest

    changes_are_recorded =
      tx.keeps_rule("each change is in the history", rules.changes_are_recorded(before, after))
    proved require changes_are_recorded

    only_changes_are_recorded = tx.keeps_rule(
      "only a change is in the history",
      rules.only_changes_are_recorded(before, after),
    )
    proved require only_changes_are_recorded

    // ## Mail

    deadlines_are_told = tx.keeps_rule(
      "a team is told when its deadline changes",
      rules.deadlines_are_told(before, after),
    )
    proved require deadlines_are_told

    answer_dates_are_told = tx.keeps_rule(
      "a silent team is told its answer date",
      rules.answer_dates_are_told(before, after),
    )
    proved require answer_dates_are_told
  }

  // A start also tests these on the rows that another build saved.
  fn invariants(before: State, after: State, edit checks: saved_state.Checks) {
    services_have_owners =
      checks.keeps_rule("a service has an owner", references.services_have_owners(before, after))
    proved require services_have_owners

    registrations_are_attached = checks.keeps_rule(
      "a registration has a team and a service",
      references.registrations_are_attached(before, after),
    )
    proved require registrations_are_attached

    questions_are_attached = checks.keeps_rule(
      "a question has a team and a service",
      references.questions_are_attached(before, after),
    )
    proved require questions_are_attached

    ticks_are_listed =
      checks.keeps_rule("a ticked capability is listed", references.ticks_are_listed(before, after))
    proved require ticks_are_listed
  }
}

pub fn State.is_member(self, team_id: Str, user_id: Str) -> Bool {
  // The rules and the mutations both call this, so only this claim would notice a mistake in it.
  claim result == (@teams.row(team_id) is some(team) and team.member_ids.has(user_id))

  @teams.get(team_id)?.member_ids.has(user_id) else false
}

// Whether a team has been asked about a service, and has yet to answer.
pub fn State.is_silent(self, key: (Text, Text)) -> Bool {
  claim result == promises.is_silent(self, key)

  @questions.get(key) is some(it) and it.said_no_at is none and not @registrations.has(key)
}
