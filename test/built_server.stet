// What the scripts share to start the built server and call it.
import exec
import json { Json }
import settings
import web

pub data Account is Json { token: Text }
pub data Card is Json { status: Text }
pub data Visit is Json { card: Text, at: Moment }
pub data Receipt is Json { recorded: Int }
pub type Change = remove(Text) | add(Text)
pub data Batch is Json { version: Int, changes: List<Change> }

// Starts the server, and waits until it says that it's ready.
pub fn start(operator_token: Str, memory: Str = "1G") -> exec.Child {
  program = settings.program("PROGRAM") else panic("PROGRAM isn't set")
  options = exec.Start {
    output: :pipe,
    env: [
      exec.Variable { name: "OPERATOR_TOKEN", value: operator_token },
      exec.Variable { name: "STET_MEMORY", value: memory },
    ],
    overrides: exec.any_environment(),
  }

  :started(server) = exec.start(program, options) else panic("the server didn't start")
  if Exec.stream(server, :output)?.next() is none { panic("the server didn't start") }
  server
}

pub fn client(token: Text) -> web.Client {
  url = settings.url("URL") else panic("URL isn't set")
  web.Client { site: web.site(url), auth: web.bearer_from_secret(copy token, url) }
}

pub fn card(number: Int) -> Text { number.zero_pad(36) }

pub fn with_id(id: Str) -> Text { json.object().put("id", id).finish() }
