// A laboratory file store that carries test evidence along as steel is cut, stretched and rewound.
// NOTES.md lists the rules that must always hold, and README.md says what checks each of them.

import cores
import settings
import system
import server/attachments
import server/auth
import server/config
import server/http
import server/members
import server/saved_state
import ./accounts
import ./catalog
import ./failures
import ./hold_list
import ./pieces
import ./privacy
import ./releases
import ./renames
import ./reports
import ./state { admin_rank, database }
import ./steps
import ./untested
import ./uploads

// Only the lab uploads, so only the disk limits how much it may keep.
const store_options = saved_state.Options {
  files: attachments.Options {
    max_bytes_per_owner: system.no_limit,
    max_files_per_owner: uploads.max_files_per_slab,
  },
}

claim never uses attachments.send except [reports.download]

fn add_routes(edit router: http.Router<Text>) {
  accounts.add_routes(edit router)
  catalog.add_routes(edit router)
  failures.add_routes(edit router)
  hold_list.add_routes(edit router)
  pieces.add_routes(edit router)
  releases.add_routes(edit router)
  renames.add_routes(edit router)
  reports.add_routes(edit router)
  steps.add_routes(edit router)
  untested.add_routes(edit router)
  uploads.add_routes(edit router)
  router.health("/healthz", () => true)
}

fn sign_in(request: http.SignInRequest) -> auth.SignIn<Text> {
  members.identify_caller(request, database.members())
}

fn main() {
  system.private_file_modes()  // so that this machine's other users can't read what it saves
  host = settings.host("HOST") else "127.0.0.1"
  port = settings.port("PORT") else 8080
  http_config = http.Config {
    max_body: 262_144,
    max_path_bytes: 8_192,  // An upload's query has two positions, which may both be long.
    staff_role: admin_rank,
    logged_params: ["id", "file_id", "name"],  // so that the log shows who undid or withdrew what
  }

  // Check the settings first, since opening the data may upgrade it, and that can't be undone.
  http_config.validate(host)
  with saved_state.Store = database.open(store_options) {
    members.add_admin_from_env("ADMIN_NAME", "ADMIN_PASSWORD", database, role: accounts.next_rank())
    cores.each(config.core_count(port), _ => {
      http.serve(
        host,
        port,
        http_config,
        sign_in,
        http.coded_errors,
        add_routes,
        store: database.upkeep(),
      )
    })
  }
}
