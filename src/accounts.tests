// Joining and signing in, through the server.
import server/scenarios { anonymous }
import ./api { add_recipe, edit_of, sign_up }
import ./main { with_server, with_server_set_to }
import ./samples { egusi }

test "only someone with the household's code can join, and guessing is limited" with scenarios {
  with_server(() => {
    expect api.join("ada", "pepper-and-crayfish").status() == 201
    expect api.join("ada", "pepper-and-crayfish").status() == 409

    // A stranger doesn't learn that a name is taken.
    for code in ["", "pepper", "pepper-and-crayfish "] {
      expect api.join("ada", code).status() == 403
    }

    for guess in 0..30 { _ = api.join("eve", "guess {guess}") }
    expect api.join("eve", "pepper-and-crayfish").status() == 429
  })
}

test "behind a proxy, a stranger's guesses don't keep a cook from joining" with scenarios {
  with_server_set_to(["HOSTS=soup.example", "STET_BEHIND_PROXY=https"], () => {
    phone = anonymous().with_header("x-forwarded-for", "198.51.100.1")
    stranger = anonymous().with_header("x-forwarded-for", "203.0.113.1")
    for guess in 0..30 {
      expect api.join("eve", "guess {guess}", stranger).status() == 403
    }

    expect api.join("eve", "pepper-and-crayfish", stranger).status() == 429
    expect api.join("ada", "pepper-and-crayfish", phone).status() == 201
  })
}

test "a stranger, or a phone that has logged out, can't read or edit a recipe" with scenarios {
  with_server(() => {
    (ada, old_phone) = (sign_up("ada"), api.log_in("ada"))
    path = add_recipe(ada, egusi())
    sent = edit_of(old_phone, path, 1, "1", it => it.title = "Stew")
    expect old_phone.post("/logout", "").status() == 204
    for outsider in [anonymous(), old_phone] {
      expect outsider.get(path).status() == 401
      expect outsider.post("{path}/edits", sent).status() == 401
    }
  })
}
