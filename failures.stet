// What the operator is told when an object can't be converted.
import ./graphs { graph_of }
import ./meanings { bits_at, updated }
import ./memory { Address, Memory }
import ./misfits { Misfits, Place, recipe_at }
import ./numbers { Kind, Number }
import ./paths { ObjectPath, path_to }
import ./recipes { Recipe, are_recipes }
import ./rules { Migration }

// A value that its field's new kind can't hold, once it's scaled by `factor`. The field has its old
// name, and the value its old unit.
pub data Misfit { field: Text, row: u32, value: Number, kind: Kind, factor: Int = 1 }

pub type Reason = type_removed | does_not_fit(Misfit)

// The path and the type's name describe the old heap, which is still in use.
pub data Unconvertible { path: ObjectPath, type_name: Text, reason: Reason }

Unconvertible is Shown {
  fn text(self) -> Text {
    why = match @reason {
      :type_removed => "the update has no such type"
      :does_not_fit(misfit) => {
        row = if misfit.row == 0 { "" } else { " in row {misfit.row}" }
        "{misfit.field}{row} is {misfit.value}, which doesn't fit in {misfit.kind.name}"
          + when_scaled(misfit.factor)
      }
    }

    "can't convert the {@type_name} at {@path}: {why}"
  }
}

// A scaled value may well fit as it is, so a report has to say that it's scaled.
pub fn when_scaled(factor: Int) -> Text {
  if factor == 1 { "" } else { " when scaled by {factor}" }
}

// Whether the object at this address can't be converted, for just this reason.
internal spec fn Reason.is_true_of(
  self,
  memory: Memory,
  migration: Migration,
  object: Address,
) -> Bool {
  graph = graph_of(memory, migration)
  if graph.type_of(object) >= migration.mappings.size { return false }
  mapping = migration.mappings[graph.type_of(object)] else return self is :type_removed
  :does_not_fit(misfit) = self else return false
  after = migration.schema.shapes.get(mapping.type_id) else return false
  misfit.row < graph.rows(object)
    and mapping.sources.size == after.slots.size
    and any i in 0..after.slots.size {
      mapping.sources[i] is :field(field)
        and field.name == misfit.field
        and field.kind != :ref
        and after.slots[i].kind == misfit.kind
        and mapping.adjustment_for(i).factor() == misfit.factor
        and updated(
          field.kind,
          misfit.kind,
          mapping.adjustment_for(i),
          bits_at(
            memory.bytes,
            graph.row_start(object, misfit.row) + field.offset,
            field.kind.size,
          ),
        ) is none
    }
}

// Whether the path leads to an object that has this fault.
internal spec fn Unconvertible.is_true(self, memory: Memory, migration: Migration) -> Bool {
  any object: Address {
    @path.leads_to(memory, migration, object) and @reason.is_true_of(memory, migration, object)
  }
}

// Whether this is the refusal of the first of these misfits.
internal spec fn Unconvertible.is_for_first(
  self,
  memory: Memory,
  migration: Migration,
  misfits: Misfits,
) -> Bool {
  @reason is :does_not_fit(misfit) and any object: Address {
    @path.leads_to(memory, migration, object)
      and misfits.start_with(object, misfit.row, misfit.field)
  }
}

// Describes the value at a place where it doesn't fit.
pub fn misfit_at(
  memory: Memory,
  recipes: [Recipe?],
  place: Place,
  migration: ProofOnly<Migration>,
) -> Misfit {
  proved require are_recipes(recipes, memory.schema.shapes, migration)
  claim if recipe_at(memory.bytes, recipes, place.object) returns found
      and place.is_misfit(memory.bytes, found) {
    Reason.does_not_fit(result).is_true_of(memory, migration, place.object)
      and result.row == place.row
      and found.row.conversions[place.column].field.name == result.field
  }

  recipe = recipe_at(memory.bytes, recipes, place.object)
  conversion = recipe.row.conversions[place.column]
  Misfit {
    field: conversion.field.name,
    row: place.row,
    value: conversion.value_of(place.bits(memory.bytes, recipe)),
    kind: conversion.kind,
    factor: conversion.adjustment.factor(),
  }
}

// `live` has a bit for each live object.
pub fn unconvertible(
  memory: Memory,
  migration: Migration,
  live: [u64],
  address: Address,
  take reason: Reason,
) -> Unconvertible {
  proved require reason.is_true_of(memory, migration, address)
  claim result.is_true(memory, migration)
  claim result.path.leads_to(memory, migration, address), identical(result.reason, reason)

  path = path_to(memory, migration, address, live.sum(bits => bits.count_ones()))
  Unconvertible { path, type_name: memory.shape_at(address).name, reason }
}
