// Runs the built server, for what a simulation can't show: real sockets and files, and speed.
// It's run in an empty folder, with the program's path in PROGRAM and its address in URL.
import exec
import json { Json }
import settings
import web

data Joined is Json { token: Text }
data Added is Json { id: Text }

// Starts the server, and waits until it says that it's ready.
fn start() -> exec.Child {
  program = settings.program("PROGRAM") else panic("PROGRAM isn't set")
  options = exec.Start {
    output: :pipe,
    error: :inherit,
    overrides: exec.any_environment(),
    settings: [exec.EnvVar { name: "HOUSEHOLD_CODE", value: "pepper-and-crayfish" }],
  }

  :started(server) = exec.start(program, options) else panic("the server didn't start")
  if Exec.stream(server, :output)?.next() is none { panic("the server didn't start") }
  server
}

fn main() {
  url = settings.url("URL") else panic("URL isn't set")
  var api = web.Client { site: web.site(url) }, server = start()
  ada = `{"name":"ada","password":"a long password","code":"pepper-and-crayfish"}`
  token = api.post_json<Joined>("/join", ada).token
  api.auth = web.bearer_from_secret(copy token, url)
  card: Text =
    `{"title":"Stock","pot":2,"ingredients":[{"id":"beef","name":"beef","amount":1}],"steps":[`
      + `{"id":"stock","text":"Boil.","takes":[{"from":"beef"}],"makes":"stock","served":true}]}`
  id = api.post_json<Added>("/recipes", card).id

  // The recipe is really on the disk.
  _ = exec.stop(server, :kill, 0s)
  server = start()
  if api.get_json<Added>("/recipes/{id}").id != id { panic("the recipe is lost") }
  if exec.stop(server, :term, 10s) is not :exited(0) { panic("the server didn't stop cleanly") }
}
