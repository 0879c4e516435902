// What keeps a recipe from being the main one, in words for the cook who has to mend it.
import json { Json }
import server/http

pub type Kind =
  | left_over
  | overused
  | missing
  | circular
  | takes_nothing
  | no_steps
  | repeated_id
  | too_large
  | clash

// `about` is the id of an ingredient, a step or an extra, or none if it's about the whole recipe.
pub data Problem { kind: Kind, about: Text? = none, message: Text }
pub Problem is Json

data Refusal is Json { error: Text, message: Text, problems: List<Problem> }

// A response in the shape of the server's other errors, which also lists the problems.
pub fn refusal(status: u16, problems: [Problem]) -> http.Response {
  message = "That can't be the main recipe."
  http.json(status, json.encode(Refusal { error: "unworkable", message, problems }))
}
