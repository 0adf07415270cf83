// The server's routes.
import server/backend
import server/http
import server/jobs
import ./account
import ./account_mail
import ./board
import ./capabilities
import ./history
import ./letter_mail
import ./letters
import ./membership
import ./overview
import ./people
import ./questions
import ./reach
import ./registrations
import ./reset
import ./services
import ./shutdown
import ./state { database }
import ./teams

pub fn config() -> http.Config {
  http.Config {
    logged_params: ["id"],  // The log shows each mutation's id, so it mustn't be a secret.
  }
}

// A file's add_routes serves its queries and mutations.
pub fn add(edit router: backend.Router) {
  account.add_routes(edit router)
  board.add_routes(edit router)
  capabilities.add_routes(edit router)
  history.add_routes(edit router)
  membership.add_routes(edit router)
  overview.add_routes(edit router)
  people.add_routes(edit router)
  questions.add_routes(edit router)
  reach.add_routes(edit router)
  registrations.add_routes(edit router)
  reset.add_routes(edit router)
  services.add_routes(edit router)
  shutdown.add_routes(edit router)
  teams.add_routes(edit router)
  backend.add_sign_out(edit router, database)
  router.background(() => account_mail.send_codes(database))
  router.background(() => account_mail.send_links(database))
  router.background(() => letter_mail.send_letters())
  router.background(
    () => jobs.when_due(
      database,
      db => db.told_deadlines.times(it => it.reminder),
      (db, tx, key) => letters.remind(edit db, edit tx, key, :deadline),
    )
  )
  router.background(
    () => jobs.when_due(
      database,
      db => db.told_answer_dates.times(it => it.reminder),
      (db, tx, key) => letters.remind(edit db, edit tx, key, :answer_date),
    )
  )
}

// Says who sent each request.
pub fn identify(request: backend.Credentials) -> backend.Identity {
  backend.identify(request, database.members())
}
