// A plain version of an upgrade, written from the spec. Its heap is a list of objects that hold
// values, and it calls the package only to build a real heap to compare with.
import heapshift { Field, Heap, Kind, Layout, Number }

// A number is a count of quarters, which covers every integer and some floats that aren't whole.
// A link is a position in the list of objects.
pub type Value = quarters(i128) | link(Int) | null
pub data Object { type_index: Int, rows: List<List<Value>> }
pub data World { types: List<Layout>, objects: List<Object>, roots: Map<Text, Int> }

// An update says outright what each old type becomes, and where each new field comes from.
pub type Origin = old_field(Int) | initial(Value)
pub data Successor { type_index: Int, origins: List<Origin> }
pub data Update { types: List<Layout>, successors: List<Successor?> }

pub fn fits(quarters: i128, kind: Kind) -> Bool {
  var odd_part = quarters.abs()
  while odd_part != 0 and odd_part % 2 == 0 { odd_part /= 2 }
  is_whole = quarters % 4 == 0
  value = quarters / 4
  match kind {
    :u8 => is_whole and 0 <= value < 256
    :u16 => is_whole and 0 <= value < 65_536
    :u32 => is_whole and 0 <= value < 4_294_967_296
    :u64 => is_whole and 0 <= value < 18_446_744_073_709_551_616
    :i8 => is_whole and -128 <= value < 128
    :i16 => is_whole and -32_768 <= value < 32_768
    :i32 => is_whole and -2_147_483_648 <= value < 2_147_483_648
    :i64 => is_whole and -9_223_372_036_854_775_808 <= value < 9_223_372_036_854_775_808
    :f32 => odd_part < 1 << 24
    :f64 => odd_part < 1 << 53
    :ref => false
  }
}

pub fn number_of(quarters: i128, kind: Kind) -> Number {
  if kind is :f32 | :f64 { :float(F64(quarters) / 4.0) } else { :int(quarters / 4) }
}

// Returns an object in its new shape, with its links as they were, or none if its type is removed.
fn reshaped(object: Object, update: Update) -> Object? {
  successor = try update.successors[object.type_index]
  rows = object.rows.map(row => successor.origins.map(origin => match origin {
    :old_field(i) => row[i]
    :initial(value) => value
  }))

  Object { type_index: successor.type_index, rows }
}

// Returns each surviving object's distance from the roots.
pub fn survivors(world: World, update: Update) -> Map<Int, Int> {
  var distances = Map<Int, Int>(), frontier = world.roots.values(), distance = 0
  while not frontier.is_empty() {
    var next = List<Int>()
    for index in frontier {
      if distances.has(index) { continue }
      distances[index] = distance
      object = reshaped(world.objects[index], update) else continue
      for value in object.rows.flatten() {
        if value is :link(target) { next.push(target) }
      }
    }

    frontier = next
    distance += 1
  }

  distances
}

pub fn can_convert(old_object: Object, update: Update) -> Bool {
  object = reshaped(old_object, update) else return false
  for row in object.rows {
    for i, field in update.types[object.type_index].fields {
      if row[i] is :quarters(quarters) and not fits(quarters, field.kind) { return false }
    }
  }

  true
}

// Returns the world after the update, or none if a survivor can't be converted.
pub fn upgraded(world: World, update: Update) -> World? {
  kept = survivors(world, update).keys().sorted()
  var objects = List<Object>(), roots = Map<Text, Int>()
  for index in kept {
    if not can_convert(world.objects[index], update) { return none }
    var object = try reshaped(world.objects[index], update)
    for edit row in object.rows {
      for edit value in row {
        if value is :link(target) { value = :link(kept.count(other => other < target)) }
      }
    }

    objects.push(object)
  }

  for name, index in world.roots { roots[name] = kept.count(other => other < index) }
  World { types: update.types, objects, roots }
}

// Builds a world as a real heap, and returns each object's offset too.
pub fn build(world: World) -> (Heap, List<Int>) {
  var heap = Heap(world.types)
  refs = world.objects.map(object => {
    heap.allocate(world.types[object.type_index].name, u32(object.rows.size))
  })

  for index, object in world.objects {
    for row, values in object.rows {
      for i, Field { name, kind } in world.types[object.type_index].fields {
        match values[i] {
          :quarters(quarters) => heap.set(refs[index], name, number_of(quarters, kind), row)
          :link(target) => heap.link(refs[index], name, refs[target], row)
          :null => {}
        }
      }
    }
  }

  for name, index in world.roots { heap.set_root(name, refs[index]) }
  (heap, refs.map(object => object.offset()))
}
