// What the operator is told when an object can't be converted.
import ./memory { Address, Memory }
import ./numbers { Kind, Number }
import ./rules { Migration }
import ./paths { ObjectPath, path_to }

// A value that its field's new kind can't hold. The field has its old name.
pub data Misfit { field: Text, row: u32, value: Number, kind: Kind }

pub type Reason = type_removed | does_not_fit(Misfit)

// The path and the type's name describe the old heap, which is still in use.
pub data Unconvertible { path: ObjectPath, type_name: Text, reason: Reason }

Unconvertible is Shown {
  fn text(self) -> Text {
    why = match @reason {
      :type_removed => "the update has no such type"
      :does_not_fit(misfit) => {
        row = if misfit.row == 0 { "" } else { " in row {misfit.row}" }
        "{misfit.field}{row} is {misfit.value}, which doesn't fit in {misfit.kind.name}"
      }
    }

    "can't convert the {@type_name} at {@path}: {why}"
  }
}

pub fn unconvertible(
  memory: Memory,
  migration: Migration,
  address: Address,
  take reason: Reason,
) -> Unconvertible {
  path = path_to(memory, migration, address)
  Unconvertible { path, type_name: memory.shape_at(address).name, reason }
}
