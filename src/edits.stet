// The route by which a cook's edit reaches the main recipe.
import error
import json { Json }
import server/http { Request, Response, SignedIn }
import server/verbs { Verbs }
import ./card { Card }
import ./merge { Unmerged, Versions }
import ./problem
import ./recipe { Recipe }
import ./recipes { RecipeView }
import ./state { database, State }

pub fn add_routes(edit router: http.Router<Text>) {
  router.with(recipes.takes_a_card, group => group.write("POST /recipes/:id/edits", submit))
}

// `base` is the revision that the cook began from, and `recipe` is all of it as they left it.
data Edit is Json { base: Int, recipe: Card }

fn submit(caller: SignedIn<Text>, request: Request, id: Str, sent: Edit) -> Response {
  edited = sent.recipe.to_recipe()
  database.write(request, caller, (state, tx) => {
    next = merge.into_main(versions(state, id, sent.base, edited)) catch Unmerged(unmerged) {
      return problem.refusal(409, unmerged.problems)
    }

    state.revise(tx, id, next)
    http.json_of(200, RecipeView.of(state, id, sent.recipe.pot))
  })
}

fn versions(state: State, id: Str, base: Int, edited: Recipe) -> Versions<Recipe> {
  main = state.main(id)
  began = error.check_field("base", state.revisions.get((id, base)), "isn't one of its revisions")
  Versions { base: began.main.recipe, main: main.recipe, edited }
}
