// A service that schedules a bronze foundry's shell dips, burnouts and pours. README.md has its
// settings and routes, and NOTES.md has the rules that must always hold.
import cores
import settings
import system
import server/auth
import server/config
import server/http
import server/mail
import server/saved_state
import ./board_routes
import ./emails { Mailer }
import ./hours_routes
import ./humidity_routes
import ./kiln_routes
import ./outbox
import ./piece
import ./piece_routes
import ./state { database }

// The claims on `send_next` say when an email may go out, or go out again, so these calls are its
// alone.
claim never uses outbox.Outbox.undo_begin except [emails.undo_begin]
claim never uses emails.undo_begin except [emails.Mailer.send_next]
claim never uses mail.try_send_smtp_if except [emails.Mailer.send_next]

// With the claims on `save`, this keeps an email from failing unless `send_next` gives up on it.
claim never uses outbox.Outbox.mark_failed except [emails.save]

// The rules on the data let any change drop a piece's latest dip, so this keeps that to its route.
claim never uses piece.Piece.take_back_dip except [piece_routes.take_back_dip]

// Only staff can sign in, so this keeps everyone else out.
claim before http.Router.adds(_, route, _) {
  route.entry is :credential or route.text == "GET /healthz"
}

fn add_routes(edit router: http.Router<Text>, mailer: Mailer) {
  from mailer

  piece_routes.add_routes(edit router)
  humidity_routes.add_routes(edit router)
  kiln_routes.add_routes(edit router)
  hours_routes.add_routes(edit router)
  board_routes.add_routes(edit router)
  router.background(() => mailer.run())
  router.health("/healthz", () => true)
}

pub fn main() {
  system.private_file_modes()  // so that this machine's other users can't read what it saves
  host = settings.host("HOST") else "127.0.0.1"
  port = settings.port("PORT") else 8080
  staff = config.tokens_from_env("STAFF_TOKENS")
  http_config = http.Config { max_body: 131_072, logged_params: ["id"] }

  // Check the settings first, since opening the data may upgrade it, and that can't be undone.
  http_config.validate(host)
  _ = Mailer.from_settings()
  with saved_state.Store = database.open() {
    cores.each(config.core_count(port), _ => {
      mailer = Mailer.from_settings()  // Each core needs its own.
      http.serve(
        host,
        port,
        http_config,
        request => auth.by_token(request.bearer(), staff),
        http.coded_errors,
        router => add_routes(edit router, mailer),
        store: database.upkeep(),
      )
    })
  }
}
