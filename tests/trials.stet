// Upgrades a random heap by random rules, and compares each result with the model's, byte for byte.
// Tests run this on small heaps, and test/random_heaps.stet on large ones, so a difference panics.
import heapshift { Cost, Heap, Layout, Survey, Unconvertible }
import random
import ./edits { Edit }
import ./exact
import ./model { Misfit, Update, World }
import ./random_worlds { add_factors, add_replacements, random_update, random_world }
import ./scripts { insist }

pub type Ending = upgraded | removed | misfit

// How an update ended, and how many objects it found alive.
pub data Outcome { ending: Ending, survivors: Int }

fn check_heap(heap: Heap, world: World) {
  (bytes, offsets) = model.image(world)
  insist(heap.bytes() == bytes, "the bytes are the model's")
  insist(heap.layouts() == world.types, "the layouts are the model's")
  insist(heap.object_count() == world.objects.size, "the count of objects is the model's")
  insist(heap.root_names() == world.roots.keys(), "the roots have their names")
  for name, index in world.roots {
    object = heap.root(name) else panic("the root {name} is lost")
    insist(object.offset() == offsets[index], "a root leads to its object")
    insist(heap.rows(object) == world.objects[index].rows.size, "a root's object has its rows")
  }
}

fn check_cost(cost: Cost, heap: Heap, before: World, after: World) {
  insist(cost.new_heap_bytes == heap.bytes().size, "the space is what was measured")
  insist(cost.live_objects == after.objects.size, "the live objects were counted")
  insist(cost.dead_objects == before.objects.size - after.objects.size, "so were the dead ones")
  insist(cost.fields == after.objects.sum(object => object.rows.flatten().size), "and the fields")
}

fn position_of(name: Str, layout: Layout) -> Int {
  layout.fields.find_where(field => field.name == name) else panic("there's no field {name}")
}

// Returns the object that a refusal's path leads to, through fields that the update keeps.
fn end_of_path(problem: Unconvertible, world: World, update: Update) -> Int {
  var index = world.roots[problem.path.root]
  for step in problem.path.steps {
    from = world.objects[index]
    i = position_of(step.field, world.types[from.type_index])
    kept = update.successors[from.type_index] else panic("the path goes through a removed type")
    insist(kept.origins.has(:old_field(i)), "a path goes through fields that are kept")
    insist(step.rows == from.rows.size, "a step has its object's count of rows")
    :link(target) = from.rows[step.row][i] else panic("the path meets a null")
    index = target
  }

  index
}

// The path has to be a shortest one, to the first object that has the fault that it reports.
fn check_refusal(problem: Unconvertible, heap: Heap, world: World, update: Update) {
  index = end_of_path(problem, world, update)
  object = world.objects[index]
  layout = world.types[object.type_index]
  distances = model.survivors(world, update)
  insist(problem.type_name == layout.name, "a refusal names its object's type")
  insist(distances[index] == problem.path.steps.size, "a path is a shortest one")

  // Measuring finds a removed type, before the pause looks at any number.
  at_fault = distances.keys().filter(other => not model.can_convert(world.objects[other], update))
  removed = at_fault.filter(other => update.successors[world.objects[other].type_index] is none)
  insist((removed.min() else at_fault.min()) == index, "the first object at fault is reported")
  match problem.reason {
    :type_removed => insist(update.successors[object.type_index] is none, "its type is removed")
    :does_not_fit(misfit) => {
      i = position_of(misfit.field, layout)
      :number(real) = object.rows[misfit.row][i] else panic("a link was blamed")
      value = exact.number_of(real, layout.fields[i].kind)
      found = heap.object_at(problem.path) else panic("the heap can't follow the path")
      product = exact.times(real, misfit.factor)
      insist(update.successors[object.type_index]?.factor(i) == misfit.factor, "it has the factor")
      insist(exact.stored(product, misfit.kind) is none, "the value that's blamed doesn't fit")
      insist(exact.is_same(misfit.value, value), "a refusal has the field's value")
      insist(exact.is_same(heap.get(found, misfit.field, misfit.row), value), "it's still there")
    }
  }
}

fn summaries_of(misfits: [Misfit], world: World) -> List<Text> {
  by_field = misfits.group_by(misfit => (world.objects[misfit.object].type_index, misfit.field))
  by_field.keys().sorted().map(((type_index, i)) => {
    found = by_field[(type_index, i)].sorted_by(misfit => exact.rank(misfit.value))
    field = world.types[type_index].fields[i]
    "{world.types[type_index].name}.{field.name}: {found.size} won't fit in {found[0].kind.name}"
      + (if found[0].factor == 1 { "" } else { " when scaled by {found[0].factor}" })
      + ", from {exact.number_of(found[0].value, field.kind)} "
      + "to {exact.number_of(found[found.size - 1].value, field.kind)}"
  })
}

fn check_survey(heap: Heap, limit: Int, world: World, update: Update) -> Survey {
  survey = heap.survey(limit)
  misfits = model.misfits(world, update)
  (_, offsets) = model.image(world)
  summaries = survey.summaries.map(summary => "{summary}")
  insist(survey.count == misfits.size, "a survey counts every misfit")
  insist(summaries == summaries_of(misfits, world), "the summaries are the model's")
  insist(survey.listed.size == min(limit, misfits.size), "a survey lists up to its limit")
  for k, found in survey.listed {
    Misfit { object, row, field, value, kind, .. } = misfits[k]
    layout = world.types[world.objects[object].type_index]
    number = exact.number_of(value, layout.fields[field].kind)
    insist(
      found.object.offset() == offsets[object]
        and found.type_name.value == layout.name
        and found.field.value == layout.fields[field].name
        and found.row == row
        and found.kind == kind
        and exact.is_same(found.value, number),
      "the listed values are the model's",
    )
  }

  survey
}

// A refusal is for the value that a survey lists first, and has its object's path.
fn check_foreseen(problem: Unconvertible, survey: Survey, heap: Heap) {
  :does_not_fit(misfit) = problem.reason else panic("only measuring finds a removed type")
  insist(survey.count > 0, "an upgrade succeeds if a survey counted nothing")
  first = survey.listed.first() else return
  insist(heap.path_to(first.object) == problem.path, "the first listed object is refused")
  insist(misfit.field == first.field.value and misfit.row == first.row, "for the listed value")
}

// Tries three updates in a row on one heap, which starts with `count` objects. The program may edit
// the heap before each, and set a number between measuring and the survey that comes before the
// pause.
pub fn run(seed: Int, count: Int) -> List<Outcome> {
  var rng = random.new(seed), outcomes = List<Outcome>()
  var world = random_world(edit rng, count)
  var heap = model.build(world)
  for round in 0..3 {
    while rng.chance(0.5) {
      edits.apply(Edit.all[rng.below(Edit.all.size)], edit rng, edit heap, edit world)
    }

    var (update, rules) = random_update(edit rng, world.types, "_{round}")
    add_replacements(edit rng, world.types, edit update, edit rules)
    add_factors(edit rng, world.types, edit update, edit rules)
    survivors = model.survivors(world, update).size
    {
      cost = heap.measure(update.types, rules)
      if rng.chance(0.3) { edits.apply(:set, edit rng, edit heap, edit world) }
      survey = check_survey(heap, [0, 1, 5, 1 << 40][rng.below(4)], world, update)
      heap.upgrade() catch Unconvertible(problem) {
        check_foreseen(problem, survey, heap)
        fail problem
      }

      insist(survey.count == 0, "an upgrade is refused if a survey counted something")
      after = model.upgraded(world, update) else panic("the upgrade should have been refused")
      check_cost(cost, heap, world, after)
      world = after
      outcomes.push(Outcome { ending: :upgraded, survivors })
    } catch Unconvertible(problem) {
      insist(model.upgraded(world, update) is none, "an upgrade is only refused if it has to be")
      check_refusal(problem, heap, world, update)
      ending: Ending = if problem.reason is :type_removed { :removed } else { :misfit }
      outcomes.push(Outcome { ending, survivors })
    }

    check_heap(heap, world)
  }

  outcomes
}
