// A copying collector that converts live objects to new layouts as it moves them.

pub module

import ./copying { copy_live }
import ./failures
import ./images
import ./layouts { Schema }
import ./memory { Address, Header, Memory, first_row_of, header_at, load_bits, null }
import ./memory { is_in_field, only_numbers_differ, start_of, store_bits }
import ./numbers
import ./paths
import ./planning { Plan, a_plan_depends_on_headers }
import ./rules { Migration }
import ./surveys

pub type Kind = numbers.Kind
pub type Width = numbers.Width
pub type Integer = numbers.Integer
pub type Number = numbers.Number
pub type Field = layouts.Field
pub type Layout = layouts.Layout
pub type BadLayout = layouts.BadLayout
pub type BadImage = images.BadImage
pub type Rule = rules.Rule
pub type BadRules = rules.BadRules
pub type BadValue = rules.BadValue
pub type Cost = planning.Cost
pub type TooLarge = planning.TooLarge
pub type Unconvertible = failures.Unconvertible
pub type Reason = failures.Reason
pub type Misfit = failures.Misfit
pub type ObjectPath = paths.ObjectPath
pub type Step = paths.Step
pub type Ref = memory.Ref
pub type Survey = surveys.Survey
pub type Summary = surveys.Summary
pub type Finding = surveys.Finding

// Why a call that reads or changes a heap was refused. A field's name comes after its type's.
pub type BadAccess =
  | unknown_type(Text)
  | unknown_field(Text, Text)
  | not_a_number(Text, Text)
  | not_a_reference(Text, Text)
  | no_such_row(Int)
  | does_not_fit(Number, Kind)
  | stale_reference
  | heap_full

BadAccess is Shown {
  fn text(self) -> Text {
    match self {
      :unknown_type(name) => "there's no type named {name}"
      :unknown_field(type_name, field) => "{type_name} has no field named {field}"
      :not_a_number(type_name, field) => "{type_name}.{field} is a reference, not a number"
      :not_a_reference(type_name, field) => "{type_name}.{field} is a number, not a reference"
      :no_such_row(row) => "the object has no row {row}"
      :does_not_fit(number, kind) => "{number} doesn't fit in {kind.name}"
      :stale_reference => "the reference is from before an upgrade, or from another heap"
      :heap_full => "the heap would be larger than the 32 GiB that references can reach"
    }
  }
}

pub data NotMeasured {}

NotMeasured is Shown {
  fn text(self) -> Text { "the heap has to be measured after its last change of shape" }
}

// The plan is from the latest `measure`. It's kept here so that whatever would make it wrong can
// discard it. The generation counts the upgrades so far.
pub type Heap { memory: Memory, plan: Plan? = none, generation: Int = 0 }
  // A measurement that's kept is always right for the heap as it is now.
  claim if @plan is some(plan) {
    plan.migration.is_sound_for(@memory.schema.shapes) and plan.is_right_for(@memory)
  }

  // Any call, even one that's added later, either changes nothing but numbers, or discards both the
  // measurement and the mark that lets `measure` skip its trace.
  claim every pub method except [measure, upgrade] {
    if @plan is not none or @memory.is_all_live {
      identical(@plan, old @plan) and only_numbers_differ(old @memory, @memory)
    }
  }

pub fn Heap.new(types: [Layout]) -> Heap fails BadLayout {
  claim if succeeds { result.plan is none and not result.memory.is_all_live }

  Heap { memory: Memory(Schema(types)) }
}

// Takes a heap from bytes in the format that `bytes` returns. Each root is an object's offset.
pub fn Heap.load(types: [Layout], bytes: [u8], roots: Map<Text, Int>) -> Heap
    fails BadLayout | BadImage {
  claim if succeeds { result.plan is none and not result.memory.is_all_live }

  Heap { memory: images.load(Schema(types), copy bytes, roots) }
}

// Works out what it would take to upgrade the heap to these layouts, and prepares to do so. The
// program can go on using the heap, but has to measure again if it allocates, links or changes a
// root.
pub fn Heap.measure(edit self, types: [Layout], changes: [Rule]) -> Cost
    fails BadLayout | BadRules | Unconvertible | TooLarge {
  claim identical(@memory, old @memory)
  claim fails == (@plan is none)
  claim if succeeds {
    @plan is some(plan)
      and plan.has_traced(@memory)
      and plan.is_right_for(@memory)
      and result == plan.cost
  }

  claim if @plan is some(plan) {
    plan.migration.schema.is_for(types) and plan.migration.obeys(@memory.schema, changes)
  }

  claim if fails Unconvertible(problem) {
    if Migration(@memory.schema, Schema(types), changes) returns migration {
      problem.is_true(@memory, migration) and migration.obeys(@memory.schema, changes)
    }
  }

  // If this call fails, an upgrade mustn't go ahead with an earlier call's layouts.
  @plan = none
  plan = Plan(@memory, Migration(@memory.schema, Schema(types), changes))
  cost = plan.cost
  @plan = plan
  cost
}

// The pause. It carries out the upgrade that was last measured, on the numbers as they are now. If
// one doesn't fit, nothing changes, so the program can mend it and call this again.
pub fn Heap.upgrade(edit self) fails NotMeasured | Unconvertible {
  claim if fails { identical(self, old self) }
  claim (fails NotMeasured) == (old @plan is none)
  claim if fails Unconvertible(problem) {
    @plan is some(plan) and problem.is_true(@memory, plan.migration)
  }

  claim if old @plan is some(plan) {
    misfits = plan.misfits(old @memory.bytes)
    (if succeeds { misfits.is_empty() })
      and if fails Unconvertible(problem) { problem.is_for_first(@memory, plan.migration, misfits) }
  }

  claim if succeeds { @plan is none }
  claim if succeeds and old @plan is some(plan) {
    @memory.bytes.size == plan.cost.new_heap_bytes
      and @memory.objects == plan.cost.live_objects
      and identical(@memory.schema, plan.migration.schema)
      and plan.upgrade_of(old @memory).has_copies(0, 64 * plan.live.size, @memory.bytes, 0)
      and @memory.roots.size == old @memory.roots.size
      and every name, address in old @memory.roots {
        @memory.roots.get(name) is some(moved) and plan.forwarding.target(address) == u64(moved)
      }
  }

  (bytes, starts) = copy_live(@memory, @plan else fail NotMeasured {})

  // Nothing can fail from here on.
  Plan { migration, forwarding, cost, .. } = @plan.take() else panic("it was just used")
  var roots = replace(edit @memory.roots, Map())
  for _, edit address in roots { address = forwarding.new_address(address) }
  @memory = Memory {
    schema: take migration.schema,
    bytes,
    roots,
    starts,
    objects: cost.live_objects,
    is_all_live: true,
  }

  @generation += 1
}

// Finds every value that would stop the upgrade that was last measured, in the numbers as they are
// now. It lists at most `limit` of them, in the order in which upgrades would refuse them.
pub fn Heap.survey(self, limit: Int) -> Survey fails NotMeasured {
  require limit >= 0
  claim fails == (@plan is none)
  claim if succeeds and @plan is some(plan) { result.is_for(plan.misfits(@memory.bytes), limit) }

  surveys.survey(@memory, @plan else fail NotMeasured {}, limit, @generation)
}

// Returns the path that a refusal of this object would give, or none if the object won't survive
// the update that was last measured.
pub fn Heap.path_to(self, object: Ref) -> ObjectPath? fails NotMeasured | BadAccess {
  claim (fails NotMeasured) == (@plan is none)
  claim if succeeds and @plan is some(plan) {
    (result is not none) == plan.survivors(@memory.bytes).has(object.address)
      and if result is some(path) { path.leads_to(@memory, plan.migration, object.address) }
  }

  plan = @plan else fail NotMeasured {}
  address = @address_of(object)
  if not plan.has_header_at(start_of(address)) { return none }
  paths.path_to(@memory, plan.migration, address, plan.cost.live_objects)
}

pub fn Heap.layouts(self) -> List<Layout> { @memory.schema.shapes.map(shape => shape.layout()) }

// The whole heap, in the format that memory.stet describes.
pub fn Heap.bytes(self) -> [u8] { @memory.bytes }

// This includes garbage that hasn't been collected yet.
pub fn Heap.object_count(self) -> Int { @memory.objects }

// Adds an object whose numbers are 0 and whose references are null. With `rows`, it's an array,
// and each row has all the type's fields.
pub fn Heap.allocate(edit self, type_name: Str, rows: u32 = 1) -> Ref fails BadAccess {
  type_id = @memory.schema.id_of(type_name) else fail BadAccess.unknown_type(type_name)
  address = @memory.allocate(Header { type_id, rows }) else fail BadAccess.heap_full
  note_new_shape(edit @plan, edit @memory)
  @ref_to(address)
}

pub fn Heap.type_of(self, object: Ref) -> Str fails BadAccess {
  from self

  @memory.shape_at(@address_of(object)).name
}

pub fn Heap.rows(self, object: Ref) -> u32 fails BadAccess {
  header_at(@memory.bytes, @address_of(object)).rows
}

pub fn Heap.get(self, object: Ref, field: Str, row: Int = 0) -> Number fails BadAccess {
  (at, kind) = @locate(object, field, row)
  kind.decode(load_bits(@memory.bytes, at, kind.size))
    else fail BadAccess.not_a_number(@type_of(object), field)
}

// Stores a number, or fails if the field can't hold it exactly.
pub fn Heap.set(edit self, object: Ref, field: Str, number: Number, row: Int = 0) fails BadAccess {
  claim identical(@plan, old @plan) and only_numbers_differ(old @memory, @memory)

  (at, kind) = @locate(object, field, row)
  if kind is :ref { fail BadAccess.not_a_number(@type_of(object), field) }
  bits = kind.encode(number) else fail BadAccess.does_not_fit(number, kind)

  // A plan stays right as long as its objects' headers do, and this test stands in for a proof that
  // objects never overlap.
  if @plan is some(plan) and (plan.has_header_at(at) or plan.has_header_at(at + kind.size - 1)) {
    panic("a field is never in a header")
  }

  spec before = @memory
  store_bits(edit @memory.bytes, at, kind.size, bits)
  proof if @plan is some(plan) { a_plan_depends_on_headers(plan, before, @memory) }
}

// Returns the object that a field refers to, or none if it's null.
pub fn Heap.follow(self, object: Ref, field: Str, row: Int = 0) -> Ref? fails BadAccess {
  address = @memory.bytes.load_le32(@locate_reference(object, field, row))
  if address == null { none } else { @ref_to(address) }
}

// Makes a field refer to an object, or makes it null.
pub fn Heap.link(edit self, object: Ref, field: Str, target: Ref?, row: Int = 0) fails BadAccess {
  at = @locate_reference(object, field, row)
  address = if target is some(other) { @address_of(other) } else { null }
  @memory.bytes.store_le32(at, address)
  note_new_shape(edit @plan, edit @memory)
}

pub fn Heap.root(self, name: Str) -> Ref? { @ref_to(try @memory.roots.get(name)) }

pub fn Heap.root_names(self) -> List<Text> { @memory.roots.keys() }

// An object is live if it can be reached from a root.
pub fn Heap.set_root(edit self, name: Str, object: Ref) fails BadAccess {
  address = @address_of(object)
  @memory.roots[name] = address
  note_new_shape(edit @plan, edit @memory)
}

pub fn Heap.remove_root(edit self, name: Str) {
  if @memory.roots.swap_remove(name) is not none { note_new_shape(edit @plan, edit @memory) }
}

// Returns the object that a path leads to, or none if it meets a missing root or a null.
pub fn Heap.object_at(self, path: ObjectPath) -> Ref? fails BadAccess {
  var object = try @root(path.root)
  for step in path.steps { object = try @follow(object, step.field, step.row) }
  object
}

// Forgets what was known about which objects are live, after an object, link or root has changed.
// It takes the fields, since the Heap's claims don't hold again until it's done.
fn note_new_shape(edit plan: Plan?, edit memory: Memory) {
  plan = none
  memory.is_all_live = false
}

fn Heap.ref_to(self, address: Address) -> Ref { Ref { address, generation: @generation } }

// Every Ref is checked here, so that not even one from another heap can corrupt this one.
fn Heap.address_of(self, object: Ref) -> Address {
  if object.generation != @generation or not @memory.starts.has(object.address) {
    fail BadAccess.stale_reference
  }

  object.address
}

// Returns a field's offset in the heap's bytes, and its kind.
fn Heap.locate(self, object: Ref, field: Str, row: Int) -> (Int, Kind) {
  claim if succeeds {
    every at in result.0..result.0 + result.1.size {
      is_in_field(@memory, object.address, row, result.1, at)
    }
  }

  address = @address_of(object)
  shape = @memory.shape_at(address)
  slot = shape.slot(field) else fail BadAccess.unknown_field(shape.name, field)
  if not 0 <= row < header_at(@memory.bytes, address).rows { fail BadAccess.no_such_row(row) }
  (first_row_of(address) + row * shape.row_size + slot.offset, slot.kind)
}

fn Heap.locate_reference(self, object: Ref, field: Str, row: Int) -> Int {
  (at, kind) = @locate(object, field, row)
  if kind is not :ref { fail BadAccess.not_a_reference(@type_of(object), field) }
  at
}
