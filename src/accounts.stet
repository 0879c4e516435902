// Joining the household, logging in and logging out.
import error
import json { Json }
import settings
import sha256
import server/account
import server/config
import server/http { Anyone, NoLimit, Request, Response, SignedIn }
import server/members
import server/rate
import server/verbs { Verbs }
import ./state { database }

pub fn add_routes(edit router: http.Router<Text>) {
  router.write("POST /logout", log_out)

  // These hash a password, so they get a longer time limit.
  router.with(members.slow, group => {
    group.write("POST /join", join)
    group.write("POST /login", log_in)
  })
}

// The secret that the household gives to each of its cooks.
pub type HouseholdCode { hash: [u8; 32] }

pub fn HouseholdCode.from_settings() -> HouseholdCode {
  HouseholdCode { hash: config.secret_hash("HOUSEHOLD_CODE") }
}

fn HouseholdCode.matches(self, sent: Str) -> Bool {
  sha256.constant_time_eq(@hash, sha256.sha256(sent))
}

// server/members limits guesses at a password, but it never sees a wrong code.
type Joining {}
Joining is http.Limit { rate = rate.Rate { name: "joining", n: 30, per: 1h } }

data NewCook is Json { name: Text, password: account.Password, code: Text }

fn join(_: Anyone<Joining>, request: Request, new: NewCook) -> Response {
  if not settings.Given<HouseholdCode>.get().matches(new.code) {
    fail error.forbidden("That isn't the household's code.", code: "wrong_code")
  }

  login = members.Login(new.name, new.password)
  members.sign_up_and_log_in(request, login, database, (_, cook) => {
    cook.to_member().to_response(201)
  })
}

fn log_in(_: Anyone<NoLimit>, request: Request) -> Response {
  members.log_in_by_name(request, database)
}

fn log_out(caller: SignedIn<Text>, request: Request) -> Response {
  members.log_out(request, caller, database)
}
