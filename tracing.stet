// Finds the objects that an update keeps.
//
// The heap is cut into stripes, which are dealt out to markers. Only a stripe's marker may mark its
// objects, so cores share nothing that they write. In a round, each marker follows references for
// as long as they stay in its own stripes, and mails the rest to their markers for the next round.
// While there's too little to share out, as along one long list, one core does it all.
import parallel
import ./memory { Address, Grain, Memory, block_words, null }
import ./outlines { Outline, each_target, gather, outlines_of, prefetch_object }
import ./rules { Migration }

const markers = 16

// A marker fetches this many objects while it reads the ones before them.
const batch_size = 32

type Shift = Int where 6 <= it <= 24

// A stripe has `1 << shift` words. The marks have a bit for each word, with all of a marker's
// stripes side by side, so that each marker's share is one slice.
type Stripes { shift: Shift, share: u32 }

inline fn Stripes.owner(self, address: Address) -> Int { (address >> @shift) % markers }

// Where an address's mark is, in its marker's share.
inline fn Stripes.index_in_share(self, address: Address) -> Int {
  stripe = Int(address >> @shift)
  (((stripe / markers) << @shift) + (address & ((1 << @shift) - 1))) / block_words
}

inline fn Stripes.index(self, address: Address) -> Int {
  @owner(address) * @share + @index_in_share(address)
}

inline fn bit_of(address: Address) -> u64 { u64(1) << (address % block_words) }

// A list of addresses for each marker, and a last one for nulls.
type Mail = List<List<Address>>

type Marker {
  stack: List<Address> = [],  // Objects that are marked, but whose references haven't been read.
  outbox: Mail = [],
  targets: List<Address> = [],
}

// Returns a bit for each word of the heap, which is set if a live object starts there.
pub fn find_live(memory: Memory, migration: Migration, grain: Grain = Grain {}) -> List<u64> {
  outlines = outlines_of(memory, migration)
  shift = grain.stripe_shift
  stripe_blocks = (1 << shift) / block_words
  share = memory.blocks().ceil_div(markers * stripe_blocks) * stripe_blocks
  stripes = Stripes { shift, share: u32(share) }
  var marks = List.filled(markers * share, u64(0)), waiting = memory.roots.values()
  var team = List.filled(markers, Marker { outbox: List.filled(markers + 1, []) })
  var mail = team.map(marker => marker.outbox)
  while not waiting.is_empty() {
    trace_alone(memory.bytes, outlines, stripes, grain.worth_sharing, edit marks, edit waiting)
    for address in waiting { team[stripes.owner(address)].stack.push(address) }
    var count = waiting.size
    waiting.clear()
    while count > 0 {
      parallel.each_index(markers, k => {
        team[k].run(memory.bytes, outlines, stripes, k, mail, edit marks.chunk(k, share))
      })

      for k, edit marker in team { swap(edit marker.outbox, edit mail[k]) }
      count = mail.sum(boxes => boxes.sum(box => box.size))
      if count < grain.worth_sharing / 2 {
        for edit boxes in mail {
          for edit box in boxes {
            waiting.extend(box)
            box.clear()
          }
        }

        break
      }
    }
  }

  var live = List.filled(memory.blocks(), u64(0))
  live.parallel_chunks(stripe_blocks, (first, edit stripe) => {
    from = stripes.index(u32(first * block_words))
    stripe.copy_from(marks[from..from + stripe.size])
  })

  live
}

// Marks the waiting objects and those that they lead to, until there are none left to read or
// `limit` of them. Those are left in `waiting`.
simd fn trace_alone(
  bytes: [u8],
  outlines: [Outline],
  stripes: Stripes,
  limit: Size,
  edit marks: [u64],
  edit waiting: List<Address>,
) {
  waiting.retain(address => add(edit marks[stripes.index(address)], address))
  var found = List<Address>()
  while 0 < waiting.size < limit {
    for address in waiting {
      each_target(bytes, outlines, address, (_, _, target) => {
        if add(edit marks[stripes.index(target)], target) {
          prefetch_object(bytes, target)
          found.push(target)
        }
      })
    }

    swap(edit waiting, edit found)
    found.clear()
  }
}

// Sets an address's bit, and returns true if it was clear.
inline fn add(edit word: u64, address: Address) -> Bool {
  is_new = word & bit_of(address) == 0
  word |= bit_of(address)
  is_new
}

// One marker's part in a round.
simd fn Marker.run(
  edit self,
  bytes: [u8],
  outlines: [Outline],
  stripes: Stripes,
  number: Int,
  mail: [Mail],
  edit marks: [u64],
) {
  for edit box in @outbox { box.clear() }
  for boxes in mail { mark(boxes[number], stripes, edit marks, edit @stack) }

  var batch = [null; batch_size], size = 0
  while size > 0 or not @stack.is_empty() {
    count = gather(bytes, outlines, batch[..size], edit @targets)
    size = min(@stack.size, batch_size)
    for i, address in @stack.last_items(size) {
      batch[i] = address
      prefetch_object(bytes, address)
    }

    @stack.truncate(@stack.size - size)
    for target in @targets[..count] {
      @outbox[stripes.owner(target) + Int(target == null) * markers].push(target)
    }

    mark(@outbox[number], stripes, edit marks, edit @stack)
    @outbox[number].clear()
    @outbox[markers].clear()
  }
}

// Marks some of a marker's own objects, and stacks the ones that are new.
inline fn mark(targets: [Address], stripes: Stripes, edit marks: [u64], edit stack: List<Address>) {
  var count = stack.size
  stack.grow_by(targets.size, null)
  edit room = stack[..]
  for target in targets {
    room[count] = target
    count += Int(add(edit marks[stripes.index_in_share(target)], target))
  }

  stack.truncate(count)
}
