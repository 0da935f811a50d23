// Counts how many of a search's words each pattern has, for index.stet.

// A pattern's place in the index.
pub type Slot = u32

// `found` has the patterns that are still in the search. Just those have a count above 0, so the
// next search needn't clear them all. A template has at most 200 words, so a count fits a byte.
pub type Hits { counts: List<u8> = [], found: List<Slot> = [] }

pub fn Hits.new() -> Hits { Hits {} }

pub fn Hits.add_slot(edit self) { @counts.push(0) }

pub fn Hits.found_count(self) -> Size { @found.size }

// Gives each of these patterns a hit, and takes into the search those that weren't in it.
pub fn Hits.count_all(edit self, slots: [Slot]) { count_all(edit @counts, slots, edit @found) }

// Gives a hit to those of these patterns that are in the search, and then drops from it all that
// have fewer than `fewest`.
pub fn Hits.narrow(edit self, slots: [Slot], fewest: Int) {
  count_found(edit @counts, slots)
  drop_below(fewest, edit @counts, edit @found)
}

// Ends the search, and returns the patterns that are left in it.
pub fn Hits.finish(edit self) -> List<Slot> {
  for slot in @found { @counts[slot] = 0 }
  replace(edit @found, [])
}

// Most of a search's time is in these three. They don't branch, since the hits can't be predicted.
// So each slot is written to `found`, and `size` only moves past one that's to stay.
fn count_all(edit counts: [u8], slots: [Slot], edit found: List<Slot>) {
  var size = found.size
  found.grow_by(slots.size, 0)
  for slot in slots {
    found[size] = slot
    size += Int(counts[slot] == 0)
    counts[slot] += 1
  }

  found.truncate(size)
}

fn count_found(edit counts: [u8], slots: [Slot]) {
  for slot in slots { counts[slot] += u8(counts[slot] > 0) }
}

fn drop_below(fewest: Int, edit counts: [u8], edit found: List<Slot>) {
  var size = 0
  for at in 0..found.size {
    slot = found[at]
    is_kept = counts[slot] >= fewest
    found[size] = slot
    size += Int(is_kept)
    counts[slot] *= u8(is_kept)
  }

  found.truncate(size)
}
