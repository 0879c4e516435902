// The routes for the household's recipes.
import json { Json }
import server/http { Created, Reply, Request, Response, SignedIn }
import server/verbs { Verbs }
import ./state { Cook, database, Entry, Name }

pub fn add_routes(edit router: http.Router<Text>) { router.write("POST /recipes", create) }

data NewRecipe is Json { title: Name }
data RecipeView is Json { id: Text, keeper: Text, title: Text }

fn create(caller: SignedIn<Text>, request: Request, new: NewRecipe) -> Response {
  database.write(request, caller, (state, tx) => {
    (id, keeper) = (tx.new_id(), Cook.of(tx))
    state.recipes.insert(id, Entry { keeper, title: new.title })
    Created(RecipeView { id, keeper: keeper.name, title: new.title }).respond()
  })
}
