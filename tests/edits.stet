// What a running program does between upgrades, done at random to both a heap and its model.
import heapshift { Heap, Ref }
import random { Rng }
import ./exact
import ./model { Object, Value, World }
import ./random_worlds { number_for }

pub type Edit = set | allocate | link | set_root | remove_root

// Returns the objects that the program can reach, each with its position in the model.
fn reachable(heap: Heap, world: World) -> List<(Int, Ref)> {
  var found = List<(Int, Ref)>(), seen = Set<Int>(), next = 0
  for name, index in world.roots {
    if seen.add(index) {
      found.push((index, heap.root(name) else panic("a root is lost")))
    }
  }

  while found.get(next) is some((index, object)) and next < 200 {
    next += 1
    for row, values in world.objects[index].rows {
      for i, field in world.types[world.objects[index].type_index].fields {
        :link(target) = values[i] else continue
        ref = heap.follow(object, field.name, row) else panic("a link is lost")
        if seen.add(target) { found.push((target, ref)) }
      }
    }
  }

  found
}

// Picks a row and a field of an object, if it has one that is, or isn't, a reference.
fn any_field(edit rng: Rng, world: World, index: Int, is_link: Bool) -> (Int, Int)? {
  object = world.objects[index]
  fields = world.types[object.type_index].fields
  choices = List.filled_by(fields.size, i => i).filter(i => (fields[i].kind is :ref) == is_link)
  if object.rows.is_empty() { return none }
  (rng.below(object.rows.size), try rng.choice(choices))
}

// It does nothing if there's no place for this kind of edit.
pub fn apply(change: Edit, edit rng: Rng, edit heap: Heap, edit world: World) {
  objects = reachable(heap, world)
  (index, object) = rng.choice(objects) else return
  layout = copy world.types[world.objects[index].type_index]
  match change {
    :set => {
      (row, i) = any_field(edit rng, world, index, false) else return
      real = number_for(edit rng, layout.fields[i].kind, rng.chance(0.5))
      heap.set(object, layout.fields[i].name, exact.number_of(real, layout.fields[i].kind), row)
      world.objects[index].rows[row][i] = :number(real)
    }
    :allocate => {
      _ = heap.allocate(layout.name)
      row = layout.fields.map(field => {
        if field.kind is :ref { Value.null } else { Value.number(exact.whole(0)) }
      })

      world.objects.push(Object { type_index: world.objects[index].type_index, rows: [row] })
    }
    :link => {
      (row, i) = any_field(edit rng, world, index, true) else return
      target = objects.get(rng.below(2 * objects.size))
      heap.link(object, layout.fields[i].name, target?.1, row)
      world.objects[index].rows[row][i] = target.map(found => Value.link(found.0)) else :null
    }
    :set_root => {
      name = "root{rng.below(3)}"
      heap.set_root(name, object)
      world.roots[name] = index
    }
    :remove_root => {
      name = "root{rng.below(3)}"
      heap.remove_root(name)
      _ = world.roots.swap_remove(name)
    }
  }
}
