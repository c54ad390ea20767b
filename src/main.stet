// A queue that merges requests to rebuild a site's paths into fewer jobs. NOTES.md lists what must
// always hold. queue/ makes and ends the jobs, progress.stet says what has become of a request,
// and `State.rules` in state.stet judges every change.
import cores
import settings
import system
import server/config
import server/http
import server/saved_state
import server/saved_state_disk
import ./access { Credentials }
import ./admin
import ./applications
import ./state { database }
import ./timing { Timing }
import ./upgrade
import ./workers

fn add_routes(edit router: http.Router<Text>) {
  applications.add_routes(edit router)
  workers.add_routes(edit router)
  admin.add_routes(edit router)
  router.health("/healthz", () => true)
}

fn main() {
  system.private_file_modes()  // so that this machine's other users can't read what it saves
  host = settings.host("HOST") else "127.0.0.1"
  port = settings.port("PORT") else 8080
  credentials = Credentials.from_settings()
  timing = Timing.from_settings()
  http_config = http.Config {
    max_body: 16_384,
    // Splitting a section into a full queue of the longest paths takes up to 3 s, and more on a
    // slow machine. If that change were stopped, the job whose end calls for it could never end.
    cpu: 30s,
    max_background_slice: 30s,
    staff_role: access.admin_role,
    logged_params: ["id"],
  }

  // No caller has a quota. The keys are kept on disk, and expire after a day.
  options = saved_state.Options { max_idempotency_keys_per_caller: system.no_limit }

  // Check the settings first, since opening the data may upgrade it, and that can't be undone.
  http_config.validate(host)
  with saved_state.Store = saved_state_disk.open(database, options),
      settings.Given = settings.give(timing) {
    upgrade.run()
    cores.each(config.core_count(port), _ => {
      http.serve(
        host,
        port,
        http_config,
        request => credentials.sign_in(request),
        http.coded_errors,
        add_routes,
        store: database.upkeep(),
      )
    })
  }
}
