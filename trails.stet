// Keeps the places where a survey found values, until it lists them.
//
// Each core keeps its own before it can know whether they'll be listed, so they have to fit in the
// new heap's room, which may be a byte for each value. So a place is written as its distance in
// values from the one before. In a new object, it's 0, the distance in words, its row and its
// column.
import leb128
import ./misfits { Place }

pub type Trail {
  pub readonly size: Size = 0,
  pub readonly first: Place = Place { object: 0 },
  last: Place = Place { object: 0 },
  rest: List<u8> = [],
}

pub fn Trail.new() -> Trail { Trail {} }

// Adds a place that comes after all the others. Each row of its object has `columns` values.
pub inline fn Trail.add(edit self, place: Place, columns: Size) {
  claim @size == old @size + 1, @first == if old @size == 0 { place } else { old @first }

  if @size == 0 {
    @first = place
  } else if place.object == @last.object {
    @write((place.row - @last.row) * columns + place.column - @last.column)
  } else {
    @write(0)
    @write(place.object - @last.object)
    @write(place.row)
    @write(place.column)
  }

  @last = place
  @size += 1
}

inline fn Trail.write(edit self, number: Size) { leb128.put(edit @rest, u64(number)) }

// Returns the place after this one. `at` is how much has been read, which is 0 at the first place.
pub inline fn Trail.after(self, place: Place, columns: Size, edit at: Int) -> Place {
  distance = @read(edit at)
  if distance == 0 {
    object = u32(place.object + @read(edit at))
    row = u32(@read(edit at))
    return Place { object, row, column: @read(edit at) }
  }

  ahead = place.column + distance
  Place { object: place.object, row: u32(place.row + ahead / columns), column: ahead % columns }
}

inline fn Trail.read(self, edit at: Int) -> Size {
  Size(leb128.read(@rest, edit at) else panic("a trail has each value that's to be listed"))
}
