// What the scripts that run the built server share.
import exec
import settings
import web

// Starts the server, and waits until it says that it's ready.
pub fn start() -> exec.Child {
  program = settings.program("PROGRAM") else panic("PROGRAM isn't set")
  options = exec.Start {
    output: :pipe,
    error: :inherit,
    overrides: exec.any_environment(),
    env: [
      exec.Variable { name: "OFFICE_NAME", value: "office" },
      exec.Variable { name: "OFFICE_PASSWORD", value: "a long password" },
    ],
  }

  :started(server) = exec.start(program, options) else panic("the server didn't start")
  if Exec.stream(server, :output)?.next() is none { panic("the server didn't start") }
  server
}

// Returns a client that has the office's session.
pub fn log_in() -> web.Client {
  url = settings.url("URL") else panic("URL isn't set")
  api = web.Client { site: web.site(url), timeout: 60s }
  login = api.post("/login", :json(`{"name":"office","password":"a long password"}`))
  cookie = login.header("set-cookie") else panic("the login set no cookie")
  web.Client { ..api, auth: web.header_from_secret("cookie", Text(cookie.cut(';').0), url) }
}
