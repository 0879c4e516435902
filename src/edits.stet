// The route by which a cook's edit reaches the main recipe, or else becomes a variation.
import json { Json }
import server/http { Request, Response, SignedIn }
import server/verbs { Verbs }
import ./card { Card }
import ./merge { Unmerged }
import ./recipe { Name }
import ./recipes { RecipeView }
import ./state { database, Draft }
import ./variations { VariationView }

pub fn add_routes(edit router: http.Router<Text>) {
  router.with(recipes.takes_a_card, group => group.write("POST /recipes/:id/edits", submit))
}

// `base` is the revision that the cook began from, and `recipe` is all of it as they left it.
// `name` is for the variation, in case it becomes one.
data NewEdit is Json { base: Int, recipe: Card, name: Name? }

fn submit(caller: SignedIn<Text>, request: Request, id: Str, new: NewEdit) -> Response {
  sent = Draft { base: new.base, recipe: new.recipe.to_recipe(prefix: "recipe.") }
  pot = new.recipe.pot
  database.write(request, caller, (state, tx) => {
    next = merge.into_main(state.versions(id, sent, "base")) catch Unmerged(unmerged) {
      (variation, saved) = state.set_aside(edit tx, id, new.name, sent, unmerged)
      return http.json_of(202, VariationView.of(variation, saved, none, pot))
    }

    state.revise(tx, id, next)
    http.json_of(200, RecipeView.of(state, id, pot))
  })
}
