// A plain version of an upgrade, written from the spec. Its heap is a list of objects that hold
// values, and it calls the package only in `build`.
import heapshift { Field, Heap, Kind, Layout }
import ./exact { Real }

// A link is a position in the list of objects.
pub type Value = number(Real) | link(Int) | null
pub data Object { type_index: Int, rows: List<List<Value>> }
pub data World { types: List<Layout>, objects: List<Object>, roots: Map<Text, Int> }

// An update says outright what each old type becomes, and where each new field comes from.
pub type Origin = old_field(Int) | initial(Value)

pub data Successor {
  type_index: Int,
  origins: List<Origin>,
  replacements: Replacements = Map(),
  factors: Map<Int, Int> = Map(),  // By each scaled field's position in the old layout.
}

pub data Update { types: List<Layout>, successors: List<Successor?> }

// What each replaced value becomes, by its field's position in the old layout.
pub type Replacements = Map<(Int, Real), Real>

pub fn Successor.factor(self, field: Int) -> Int { @factors.get(field) else 1 }

// A replacement comes first, and isn't scaled.
fn Successor.new_value(self, field: Int, value: Value) -> Value {
  :number(real) = value else return value
  replacement = @replacements.get((field, exact.without_signed_zero(real)))
  :number(replacement else exact.times(real, @factor(field)))
}

// Returns an object in its new shape, with its links as they were, or none if its type is removed.
fn reshaped(object: Object, update: Update) -> Object? {
  successor = try update.successors[object.type_index]
  rows = object.rows.map(row => successor.origins.map(origin => match origin {
    :old_field(i) => successor.new_value(i, row[i])
    :initial(value) => value
  }))

  Object { type_index: successor.type_index, rows }
}

// Returns each surviving object's distance from the roots.
pub fn survivors(world: World, update: Update) -> Map<Int, Int> {
  var distances = Map<Int, Int>(), frontier = world.roots.values(), distance = 0
  while not frontier.is_empty() {
    var next = List<Int>()
    for index in frontier {
      if distances.has(index) { continue }
      distances[index] = distance
      object = reshaped(world.objects[index], update) else continue
      for value in object.rows.flatten() {
        if value is :link(target) { next.push(target) }
      }
    }

    frontier = next
    distance += 1
  }

  distances
}

// Returns an object as the new heap holds it, but with its old links, or none if it can't.
fn converted(old_object: Object, update: Update) -> Object? {
  var object = try reshaped(old_object, update)
  for edit row in object.rows {
    for i, field in update.types[object.type_index].fields {
      if row[i] is :number(real) { row[i] = :number(try exact.stored(real, field.kind)) }
    }
  }

  object
}

pub fn can_convert(object: Object, update: Update) -> Bool { converted(object, update) is not none }

// An old value whose new one doesn't fit its kind. `field` is a position in the old layout.
pub data Misfit { object: Int, row: Int, field: Int, value: Real, kind: Kind, factor: Int }

// Returns the survivors' misfits by object, then by row, and then in the new layout's order.
pub fn misfits(world: World, update: Update) -> List<Misfit> {
  var found = List<Misfit>()
  for index in survivors(world, update).keys().sorted() {
    successor = update.successors[world.objects[index].type_index] else continue
    object = reshaped(world.objects[index], update) else continue
    for row, values in object.rows {
      for i, Field { kind, .. } in update.types[object.type_index].fields {
        :old_field(field) = successor.origins[i] else continue
        :number(value) = world.objects[index].rows[row][field] else continue
        if values[i] is :number(new_value) and exact.stored(new_value, kind) is none {
          factor = successor.factor(field)
          found.push(Misfit { object: index, row, field, value, kind, factor })
        }
      }
    }
  }

  found
}

// Returns the world after the update, or none if a survivor can't be converted.
pub fn upgraded(world: World, update: Update) -> World? {
  kept = survivors(world, update).keys().sorted()
  var positions = Map<Int, Int>(), objects = List<Object>(), roots = Map<Text, Int>()
  for position, index in kept { positions[index] = position }
  for index in kept {
    var object = try converted(world.objects[index], update)
    for edit row in object.rows {
      for edit value in row {
        if value is :link(target) { value = :link(positions[target]) }
      }
    }

    objects.push(object)
  }

  for name, index in world.roots { roots[name] = positions[index] }
  World { types: update.types, objects, roots }
}

// Returns the bytes that memory.stet says a world has, and each object's offset in them.
pub fn image(world: World) -> (List<u8>, List<Int>) {
  var bytes = List.filled(8, u8(0)), offsets = List<Int>(), links = List<(Int, Int)>()
  for object in world.objects {
    offsets.push(bytes.size)
    bytes.put_le32(u32(object.type_index))
    bytes.put_le32(u32(object.rows.size))
    fields = world.types[object.type_index].fields
    alignment = fields.map(field => exact.size_of(field.kind)).max() else 1
    for row in object.rows {
      for i, field in fields {
        size = exact.size_of(field.kind)
        bytes.grow_to(bytes.size.round_up(size), 0)
        var bits: u64 = 0
        match row[i] {
          :number(real) => bits = exact.bits_of(real, field.kind) else panic("its field holds it")
          :link(target) => links.push((bytes.size, target))
          :null => {}
        }

        bytes.extend(bits.le_bytes()[..size])
      }

      bytes.grow_to(bytes.size.round_up(alignment), 0)
    }

    bytes.grow_to(bytes.size.round_up(8), 0)
  }

  for (at, target) in links { bytes.store_le32(at, u32(offsets[target] / 8)) }
  (bytes, offsets)
}

// Builds a world as a real heap.
pub fn build(world: World) -> Heap {
  var heap = Heap(world.types)
  refs = world.objects.map(object => {
    heap.allocate(world.types[object.type_index].name, u32(object.rows.size))
  })

  for index, object in world.objects {
    for row, values in object.rows {
      for i, Field { name, kind } in world.types[object.type_index].fields {
        match values[i] {
          :number(real) => heap.set(refs[index], name, exact.number_of(real, kind), row)
          :link(target) => heap.link(refs[index], name, refs[target], row)
          :null => {}
        }
      }
    }
  }

  for name, index in world.roots { heap.set_root(name, refs[index]) }
  heap
}
