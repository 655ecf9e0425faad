// Starts and calls the built server, for the scripts in this folder.
import exec
import json
import settings
import web

const token = "token-that-belongs-to-otieno"

// Starts the server, and waits until it says that it's ready.
pub fn start(take variables: List<exec.EnvVar> = []) -> exec.Child {
  program = settings.program("PROGRAM") else panic("PROGRAM isn't set")
  options = exec.Start {
    output: :pipe,
    error: :inherit,
    overrides: exec.any_environment(),
    settings: variables + [
      exec.EnvVar { name: "TECHNICIAN_TOKENS", value: "otieno:token-that-belongs-to-otieno" },
      exec.EnvVar { name: "NURSE_TOKENS", value: "amina:token-that-belongs-to-amina" },
      exec.EnvVar { name: "MONITOR_TOKENS", value: "meter:token-that-belongs-to-meter" },
    ],
  }

  :started(server) = exec.start(program, options) else panic("the server didn't start")
  if Exec.stream(server, :output)?.next() is none { panic("the server didn't start") }
  server
}

pub fn technician() -> web.Client {
  url = settings.url("URL") else panic("URL isn't set")
  web.Client { site: web.site(url), auth: web.bearer_from_secret(token, url) }
}

pub fn put(api: web.Client, path: Url, body: Text) {
  _ = api.request(path, web.Request { method: "PUT", body: :json(body) })
}

pub fn post(api: web.Client, path: Url, body: Text) -> json.Doc {
  json.parse(api.post(path, :json(body)).body)
}
