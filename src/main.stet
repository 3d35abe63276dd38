// Starts the archive's server. Any number of copies can share the database. NOTES.md lists the
// rules that must always hold.

import cores
import settings
import system
import server/config
import server/db { Db }
import server/http
import server/session
import server/session_sql
import ./access
import ./accounts
import ./body_limits
import ./comparing
import ./database
import ./invitations
import ./pipeline_keys
import ./quota
import ./renaming
import ./searching
import ./storing
import ./teams
import ./threshold_lists
import ./turns
import ./verdicts

// A request only gets a team's windows after its own caller has been admitted to that team.
claim before access.Engineer.windows(engineer) inside http.run_route {
  any access.Engineer.admit(_, _, _) returned admitted { identical(admitted, engineer) }
}

claim before access.Pipeline.windows(pipeline) inside http.run_route {
  any access.Pipeline.admit(_, _, _) returned admitted { identical(admitted, pipeline) }
}

claim before access.Owner.windows(owner) inside http.run_route {
  any access.Owner.admit(_, _, _) returned admitted { identical(admitted, owner) }
}

// The same goes for its thresholds.
claim before access.Engineer.threshold_lists(engineer) inside http.run_route {
  any access.Engineer.admit(_, _, _) returned admitted { identical(admitted, engineer) }
}

claim before access.Owner.threshold_lists(owner) inside http.run_route {
  any access.Owner.admit(_, _, _) returned admitted { identical(admitted, owner) }
}

// A verdict's route admits its caller in a snapshot of the library's, and a proof can't follow a
// value out of that. So these don't say that it's the same Asker.
claim before access.Asker.windows(_) inside http.run_route { access.Asker.admit returned _ }
claim before access.Asker.threshold_lists(_) inside http.run_route { access.Asker.admit returned _ }

// Only these three handlers can write to windows.
claim never uses access.Pipeline.windows except [storing.store]
claim never uses access.Owner.windows except [storing.delete_window, renaming.rename_release]

// A key reads nothing but verdicts.
claim never uses access.Asker.windows except [verdicts.show_verdict]
claim never uses access.Asker.threshold_lists except [verdicts.show_verdict]

fn add_routes(edit router: http.Router<Text>) {
  router.with(http.Options { max_body: body_limits.usual }, group => {
    accounts.add_routes(edit group)
    teams.add_routes(edit group)
    invitations.add_routes(edit group)
    pipeline_keys.add_routes(edit group)
    storing.add_routes(edit group)
    renaming.add_routes(edit group)
    searching.add_routes(edit group)
    comparing.add_routes(edit group)
    threshold_lists.add_routes(edit group)
    verdicts.add_routes(edit group)
  })

  router.health("/healthz", () => true)
}

// HOSTS lists the names that the server answers to, and DATABASE_URL names the database.
fn main() {
  system.private_file_modes()
  session.bearer_only()
  host = settings.host("HOST") else "127.0.0.1"
  port = settings.port("PORT") else 8080
  window_quota = quota.from_settings()
  http_config = http.Config { max_body: body_limits.largest }

  // Check the settings first, since a migration can't be undone.
  http_config.validate(host)

  // At this level, admitting a caller to a team locks it, so each team's writes take turns and
  // never conflict with another team's.
  var opened = db.open_from_settings(db.all_read_committed())
  opened.migrate<database.Migrations>()

  cores.each(config.core_count(port), _ => {
    with Db = opened,
        session.Sessions = session_sql.in_db(),
        settings.Given = settings.give(window_quota) {
      http.serve(
        host,
        port,
        http_config,
        access.sign_in,
        http.coded_errors,
        add_routes,
        order: turns.InTurns {},
      )
    }
  })
}
