// A feed service that promises showings to promoted posts. NOTES.md lists the rules that must
// always hold, and README.md says what checks each one.
import codec
import cores
import settings
import system
import server/auth
import server/config
import server/http
import server/private_rows
import server/saved_state
import ./access
import ./reviews
import ./routes/amendments
import ./routes/brands
import ./routes/feed
import ./routes/offers
import ./routes/posts
import ./routes/readers
import ./routes/reinstatements
import ./state { database, operator_role }

// A brand's rows can only be read for a caller who holds one of its keys, for its review, or by the
// rules.
claim never uses private_rows.read_as except [
  access.viewer_for,
  access.writer_for,
  access.viewer_for_review,
  state.State.rules,
]

fn add_routes(edit router: http.Router<Text>) {
  brands.add_routes(edit router)
  posts.add_routes(edit router)
  readers.add_routes(edit router)
  feed.add_routes(edit router)
  offers.add_routes(edit router)
  amendments.add_routes(edit router)
  reinstatements.add_routes(edit router)
  reviews.run_in_background(edit router)
  router.health("/healthz", () => true)
}

fn sign_in(operators: config.Tokens, request: http.SignInRequest) -> auth.SignIn<Text> {
  if auth.verify_token(request.bearer(), operators) is some(proof) {
    return auth.by_proof(proof, operator_role)
  }

  auth.by_hash(request.bearer(), hash => {
    (id, _) = database.state().keys.find(it => it.hash, codec.hex(hash)) else return :unknown
    :found(id, 0)
  })
}

fn main() {
  system.private_file_modes()  // so that this machine's other users can't read what it saves
  host = settings.host("HOST") else "127.0.0.1"
  port = settings.port("PORT") else 8080
  operators = config.tokens_from_env("OPERATOR_TOKENS")
  http_config = http.Config { max_body: 65_536, staff_role: operator_role, logged_params: ["id"] }

  // Check the settings first, since opening the data may upgrade it, and that can't be undone.
  http_config.validate(host)
  with saved_state.Store = database.open() {
    cores.each(config.core_count(port), _ => {
      http.serve(
        host,
        port,
        http_config,
        request => sign_in(operators, request),
        http.coded_errors,
        add_routes,
        store: database.upkeep(),
      )
    })
  }
}
