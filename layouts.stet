// Types as a program declares them, and where that puts each field.
import ./numbers { Kind }

pub data Field { name: Text, kind: Kind }
pub data Layout { name: Text, fields: List<Field> }

pub fn Field.new(name: Str, kind: Kind) -> Field { Field { name, kind } }

pub fn Layout.new(name: Str, fields: [Field]) -> Layout { Layout { name, fields: copy fields } }

// Each field's name comes after its type's.
pub type BadLayout = repeated_type(Text) | repeated_field(Text, Text)

BadLayout is Shown {
  fn text(self) -> Text {
    match self {
      :repeated_type(name) => "there are two types named {name}"
      :repeated_field(type_name, field) => "{type_name} has two fields named {field}"
    }
  }
}

// A field, and its distance in bytes from the start of its row. Its name is shared, so that a
// refusal's path can name it at every step without a copy, which no cost would count.
pub data Slot { name: Frozen<Text>, kind: Kind, offset: Size }

// A layout whose fields have been placed, as a C compiler would place a struct's. Its name is
// shared too, for each value that a survey lists.
pub type Shape {
  pub readonly name: Frozen<Text>,
  pub readonly slots: List<Slot>,
  pub readonly row_size: Size,
}
  // Each field has a name and bytes of its own, within the row.
  claim every slot in @slots { slot.offset + slot.kind.size <= @row_size }
  claim every j in 0..@slots.size {
    every i in 0..j {
      @slots[i].name != @slots[j].name
        and @slots[i].offset + @slots[i].kind.size <= @slots[j].offset
    }
  }

pub spec fn Shape.is_for(self, layout: Layout) -> Bool {
  @name == layout.name and @slots.size == layout.fields.size and every i, field in layout.fields {
    @slots[i].name == field.name and @slots[i].kind == field.kind
  }
}

fn Shape.new(layout: Layout) -> Shape {
  claim if succeeds { result.is_for(layout) }

  var slots = List<Slot>(), names = Set<Text>(), end = 0, alignment = 1
  for at, field in layout.fields {
    // The prover can find these itself, but only by a long search.
    invariant slots.size == at and end >= 0 and alignment >= 1
    invariant every i, slot in slots {
      slot.name == layout.fields[i].name
        and slot.kind == layout.fields[i].kind
        and names.has(slot.name)
        and slot.offset + slot.kind.size <= end
    }

    if not names.add(field.name) { fail BadLayout.repeated_field(layout.name, field.name) }
    offset = end.round_up(field.kind.size)
    slots.push(Slot { name: Frozen.of(field.name), kind: field.kind, offset })
    end = offset + field.kind.size
    alignment = max(alignment, field.kind.size)
  }

  Shape { name: Frozen.of(layout.name), slots, row_size: end.round_up(alignment) }
}

pub fn Shape.slot(self, name: Str) -> read Slot? {
  from self
  claim match result {
    some(found) => found.name == name and @slots.has(found)
    none => every slot in @slots { slot.name != name }
  }

  @slots.first_where(slot => slot.name.value == name)
}

pub fn Shape.layout(self) -> Layout {
  Layout { name: @name, fields: @slots.map(slot => Field(slot.name, slot.kind)) }
}

// All the types of one version of a program. A type's id is its position.
pub type Schema { pub readonly shapes: List<Shape>, ids: Map<Text, u32> }
  claim every name, id in @ids { id < @shapes.size and @shapes[id].name == name }
  claim every id, shape in @shapes { @ids.get(shape.name) is some(found) and found == id }

pub spec fn Schema.is_for(self, layouts: [Layout]) -> Bool {
  @shapes.size == layouts.size and every id, layout in layouts { @shapes[id].is_for(layout) }
}

pub fn Schema.new(layouts: [Layout]) -> Schema {
  claim if succeeds { result.is_for(layouts) }

  var ids = Map<Text, u32>()
  for id, layout in layouts {
    invariant every name, found in ids { found < id and layouts[found].name == name }
    invariant every earlier in 0..id {
      ids.get(layouts[earlier].name) is some(found) and found == earlier
    }

    if ids.has(layout.name) { fail BadLayout.repeated_type(layout.name) }
    ids[layout.name] = u32(id)
  }

  Schema { shapes: layouts.map(layout => Shape(layout)), ids }
}

pub fn Schema.id_of(self, type_name: Str) -> u32? {
  claim if result is some(id) { id < @shapes.size and @shapes[id].name == type_name }
  claim if result is none {
    every shape in @shapes { shape.name != type_name }
  }

  @ids.get(type_name)
}
