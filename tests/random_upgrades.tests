// Upgrades random heaps by random rules, and compares each result with the model's, byte for byte.
import heapshift { Field, Heap, Kind, Layout, Rule, Unconvertible }
import random { Rng }
import ./exact { Real }
import ./model { Object, Origin, Successor, Update, Value, World }

const number_kinds: List<Kind> = Kind.all.filter(kind => kind != :ref)

fn number_kind(edit rng: Rng) -> Kind { number_kinds[rng.below(number_kinds.size)] }

pub fn any_kind(edit rng: Rng) -> Kind {
  if rng.chance(0.35) { :ref } else { number_kind(edit rng) }
}

// Returns a number that the kind holds. With `is_extreme`, it's at the limit of some kind.
fn number_for(edit rng: Rng, kind: Kind, is_extreme: Bool) -> Real {
  if not is_extreme { return exact.whole(rng.below(128)) }
  loop {
    if exact.stored(exact.edges[rng.below(exact.edges.size)], kind) is some(real) { return real }
  }
}

// A few arrays are long enough to span the copier's batches.
fn row_count(edit rng: Rng) -> Int {
  if rng.chance(0.7) { return 1 }
  if rng.chance(0.03) { rng.between(120, 300) } else { rng.below(6) }
}

fn random_world(edit rng: Rng) -> World {
  types = List.filled_by(1 + rng.below(4), t => {
    Layout("T{t}", List.filled_by(rng.below(8), i => Field("f{i}", any_kind(edit rng))))
  })

  count = 1 + rng.below(60)
  extremes = [0.0, 0.03, 0.5][rng.below(3)]
  objects = List.filled_by(count, _ => {
    type_index = rng.below(types.size)
    rows = List.filled_by(row_count(edit rng), _ => {
      types[type_index].fields.map(field => {
        if field.kind is not :ref {
          is_extreme = rng.chance(extremes)
          return Value.number(number_for(edit rng, field.kind, is_extreme))
        }

        if rng.chance(0.85) { Value.link(rng.below(count)) } else { Value.null }
      })
    })

    Object { type_index, rows }
  })

  roots = Map.of_pairs(List.filled_by(1 + rng.below(3), i => ("root{i}", rng.below(count))))
  World { types, objects, roots }
}

// Changes some of a type's fields, and adds the rules for that. The tag makes new names unique.
fn random_fields(
  edit rng: Rng,
  layout: Layout,
  tag: Str,
  edit rules: List<Rule>,
) -> List<(Field, Origin)> {
  rate = [0.0, 0.1, 0.3][rng.below(3)]
  var fields = List<(Field, Origin)>()
  for i, field in layout.fields {
    if rng.chance(rate) {
      rules.push(:drop(layout.name, field.name))
      continue
    }

    name = if rng.chance(rate) { field.name + tag } else { copy field.name }
    kind = if field.kind != :ref and rng.chance(2.0 * rate) {
      number_kind(edit rng)
    } else {
      field.kind
    }

    if name != field.name { rules.push(:rename(layout.name, field.name, name)) }
    if kind.size > field.kind.size {
      rules.push(:widen(layout.name, field.name))
    } else if kind != field.kind {
      rules.push(:convert(layout.name, field.name))
    }

    fields.push((Field(name, kind), :old_field(i)))
  }

  while rng.chance(rate) {
    field = Field("new{fields.size}{tag}", any_kind(edit rng))
    var value = Value.null
    if field.kind is :ref {
      rules.push(:add_ref(layout.name, field.name))
    } else {
      real = number_for(edit rng, field.kind, true)
      rules.push(:add(layout.name, field.name, exact.number_of(real, field.kind)))
      value = :number(real)
    }

    fields.insert(rng.below(fields.size + 1), (field, :initial(value)))
  }

  if rng.chance(0.3) { rng.shuffle(edit fields) }
  fields
}

pub fn random_update(edit rng: Rng, types: [Layout], tag: Str) -> (Update, List<Rule>) {
  var update = Update { types: [], successors: List.filled(types.size, none) }
  var order = List.filled_by(types.size, i => i), rules = List<Rule>()
  rng.shuffle(edit order)
  for index in order {
    if rng.chance(0.05) { continue }
    layout = types[index]
    name = if rng.chance(0.2) { layout.name + tag } else { copy layout.name }
    if name != layout.name { rules.push(:rename_type(layout.name, name)) }
    fields = random_fields(edit rng, layout, tag, edit rules)
    origins = fields.map(((_, origin)) => origin)
    update.successors[index] = Successor { type_index: update.types.size, origins }
    update.types.push(Layout(name, fields.map(((field, _)) => field)))
  }

  rng.shuffle(edit rules)
  (update, rules)
}

fn expect_same(heap: Heap, world: World) {
  (bytes, offsets) = model.image(world)
  expect heap.bytes() == bytes and heap.layouts() == world.types
  expect heap.object_count() == world.objects.size and heap.root_names() == world.roots.keys()
  for name, index in world.roots {
    expect heap.root(name) is some(object)
      and object.offset() == offsets[index]
      and heap.rows(object) == world.objects[index].rows.size
  }
}

fn position_of(name: Str, layout: Layout) -> Int {
  layout.fields.find_where(field => field.name == name) else panic("there's no field {name}")
}

// The path has to be a shortest one through kept fields, to an object with the fault it reports.
fn expect_true(problem: Unconvertible, heap: Heap, world: World, update: Update) {
  var index = world.roots[problem.path.root]
  for step in problem.path.steps {
    from = world.objects[index]
    i = position_of(step.field, world.types[from.type_index])
    expect update.successors[from.type_index] is some(kept) and kept.origins.has(:old_field(i))
    expect step.rows == from.rows.size
    :link(target) = from.rows[step.row][i] else panic("the path meets a null")
    index = target
  }

  object = world.objects[index]
  layout = world.types[object.type_index]
  expect problem.type_name == layout.name and not model.can_convert(object, update)
  expect model.survivors(world, update)[index] == problem.path.steps.size
  match problem.reason {
    :type_removed => expect update.successors[object.type_index] is none
    :does_not_fit(misfit) => {
      i = position_of(misfit.field, layout)
      :number(real) = object.rows[misfit.row][i] else panic("a link was blamed")
      expect exact.stored(real, misfit.kind) is none
      expect exact.is_same(misfit.value, exact.number_of(real, layout.fields[i].kind))
      expect heap.object_at(problem.path) is some(found)
        and exact.is_same(heap.get(found, misfit.field, misfit.row), misfit.value)
    }
  }
}

// Tries three updates in a row on one heap, and returns how each of them ended.
fn upgrade_randomly(seed: Int) -> List<Text> {
  var rng = random.new(seed), endings = List<Text>()
  var world = random_world(edit rng)
  var heap = model.build(world)
  for round in 0..3 {
    (update, rules) = random_update(edit rng, world.types, "_{round}")
    expected = model.upgraded(world, update)
    {
      cost = heap.measure(update.types, rules)
      heap.upgrade()
      after = expected else panic("the upgrade should have been refused")
      expect cost.new_heap_bytes == heap.bytes().size and cost.live_objects == after.objects.size
      expect cost.dead_objects == world.objects.size - after.objects.size
      expect cost.fields == after.objects.sum(object => object.rows.flatten().size)
      world = after
      endings.push("upgraded")
    } catch Unconvertible(problem) {
      expect expected is none
      expect_true(problem, heap, world, update)
      endings.push(if problem.reason is :type_removed { "removed" } else { "misfit" })
    }

    expect_same(heap, world)
  }

  endings
}

test "random upgrades agree with the model" (seed: Int) { _ = upgrade_randomly(seed) }

test "the random upgrades end in every way" {
  endings = List.filled_by(200, seed => upgrade_randomly(seed)).flatten()
  for ending in ["upgraded", "removed", "misfit"] {
    expect endings.count(other => other == ending) >= 10
  }
}
