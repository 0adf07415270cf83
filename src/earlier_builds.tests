// The server starts on rows that an earlier build saved, and that this one wouldn't have.
import server/rules
import server/saved_state
import server/scenarios { checkpoint, day, kill, main_host, start, wait }
import ./inbox { subjects_to }
import ./main { play }
import ./rows { Told }
import ./scenes { lead, with_stencil }
import ./state { database, State }

// Stops the server, edits its rows and starts it again.
fn restart_with(make_edit: fn(edit State)) {
  kill()
  main_host().run_function(() => {
    with saved_state.Store = database.open_in("data", state.store_options) {
      database.change(rules.no_caller(), (db, _) => make_edit(edit db))
    }
  })

  start([])
}

test "a team that registered under an earlier build is reminded of its hold" with scenarios {
  play(() => {
    (mailer, growth) = (with_stencil(), lead("cy", "Growth"))
    wait(day * 11)
    mailer.ask([growth])
    mailer.register(growth, ["Send"])
    wait(day)
    since = checkpoint()
    restart_with(db => {
      for (key, told) in db.told_deadlines.all().to_list() {
        db.told_deadlines.put(key, Told { ..told, remind_at: none })
      }
    })

    wait(day * 9)
    expect subjects_to("cy", since) == [
      "Growth has 7 days left of its hold on Mailer.",
      "Growth has 1 day left of its hold on Mailer.",
    ]
  })
}
