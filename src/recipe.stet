// A recipe is a flow: each step takes portions of ingredients, or of what other steps make.
part proofs/ids

import json { Json }
import unicode
import ./fraction { Amount, Portion }

// Names an ingredient, an extra, or a step and its own result. Cooks choose it, and merges go by
// it.
pub type Id = Text
  where 1 <= it.size <= 40 and it.bytes.all(byte => byte is 'a'..='z' | '0'..='9' | '-' | '_'),
    "must be 1 to 40 lower-case letters, digits, hyphens or underscores"

pub type Name = Text
  where it.size <= 200 and is_one_line(it) and not is_blank(it), "must be a line of 1 to 200 bytes"

pub type Instruction = Text
  where it.size <= 2000 and is_one_line(it) and not is_blank(it),
    "must be a line of 1 to 2000 bytes"

// It's empty for things that are counted, such as onions.
pub type Unit = Text where it.size <= 40 and is_one_line(it), "must be a line of at most 40 bytes"

// A line break could pass for another step in the printed instructions.
fn is_one_line(text: Str) -> Bool { not text.char_list().any(char => char.is_unsafe_to_print()) }

fn is_blank(text: Str) -> Bool { unicode.trim(text).is_empty() }

pub data Ingredient { id: Id, name: Name, amount: Amount, unit: Unit }

pub data Take { from: Id, portion: Portion = fraction.one }

// What's served or discarded leaves the kitchen whole, so it isn't there for other steps.
pub type Fate = used | served | discarded

// Something that a step makes besides its own result. Each portion that it `holds` is of what the
// step took of that thing.
pub data Extra { id: Id, makes: Name, fate: Fate = :used, holds: List<Take> }

// `makes` and `served` are about the step's own result, which is whatever no extra holds.
pub data Step {
  id: Id,
  text: Instruction,
  takes: List<Take>,
  makes: Name,
  served: Bool = false,
  also_makes: List<Extra> = [],
}

pub Step is Json

// Amounts are always for the single pot. A Recipe has no JSON, so it comes in and goes out only as
// a Card, which says what pot it's for.
pub data Recipe { title: Name, ingredients: List<Ingredient>, steps: List<Step> }

// Whether `id` is the step's own result or one of its extras.
pub spec fn is_made_by(id: Id, step: Step) -> Bool {
  step.id == id or any extra in step.also_makes { extra.id == id }
}

pub fn Step.produces(self, id: Str) -> Bool { @id == id or @also_makes.any(it => it.id == id) }

pub spec fn extras_of(steps: [Step]) -> [Extra] { steps.flat_map(step => step.also_makes) }

pub fn Recipe.extras(self) -> List<Extra> {
  claim result == extras_of(@steps)

  @steps.flat_map(step => step.also_makes)
}

// What a cook calls this ingredient, step's result or extra.
pub fn Recipe.name_of(self, id: Str) -> Name? {
  if @ingredients.first_where(it => it.id == id) is some(ingredient) { return ingredient.name }
  step = try @steps.first_where(it => it.produces(id))
  step.also_makes.first_where(it => it.id == id)?.makes else step.makes
}

pub const size_limit: Literal =
  "A recipe has at most 100 ingredients, 100 steps, 100 extras and 1000 portions."

pub fn Recipe.is_too_large(self) -> Bool {
  extras = @extras()
  portions = @steps.sum(step => step.takes.size) + extras.sum(extra => extra.holds.size)
  @ingredients.size > 100 or @steps.size > 100 or extras.size > 100 or portions > 1000
}

// No two ingredients, steps or extras share an id, so a portion is only ever taken from one thing.
pub spec fn Recipe.has_distinct_ids(self) -> Bool {
  are_distinct(
    @ingredients.map(it => it.id) + @steps.map(it => it.id) + extras_of(@steps).map(it => it.id)
  )
}

spec fn are_distinct(ids: [Id]) -> Bool {
  every at in 0..ids.size {
    every earlier in 0..at { ids[earlier] != ids[at] }
  }
}

// What `has_distinct_ids` says about the ingredients and the steps.
pub proof fn ids_are_apart(of: Recipe) {
  require of.has_distinct_ids()
  claim of.ingredients.all_distinct(it => it.id) and of.steps.all_distinct(it => it.id)
  claim every ingredient in of.ingredients {
    every step in of.steps { not is_made_by(ingredient.id, step) }
  }
}

pub fn Recipe.repeated_ids(self) -> List<Id> {
  claim result.is_empty() == @has_distinct_ids()

  repeats(@ingredients.map(it => it.id) + @steps.map(it => it.id) + @extras().map(it => it.id))
}

pub fn Step.repeats_a_take(self) -> Bool { not repeats(@takes.map(it => it.from)).is_empty() }

pub fn Extra.repeats_a_hold(self) -> Bool { not repeats(@holds.map(it => it.from)).is_empty() }

fn repeats(ids: [Id]) -> List<Id> {
  claim result.is_empty() == are_distinct(ids)

  var found = List<Id>()
  for at, id in ids {
    if ids[..at].has(id) { found.push(id) }
  }

  found
}
