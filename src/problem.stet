// What keeps a recipe from being the main one, in words for the cook who has to mend it.
import json { Json }

pub type Kind =
  | left_over
  | overused
  | missing
  | circular
  | takes_nothing
  | no_steps
  | repeated_id
  | too_large

// `about` is the id of an ingredient or a step, or none if it's about the whole recipe.
pub data Problem { kind: Kind, about: Text? = none, message: Text }
pub Problem is Json
