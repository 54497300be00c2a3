// What a package does toward one item. It supplies some, or gives an allowance, or does nothing.
import ./home { Package }
import ./items { Item }
import ./money { Cents }

// With none for `way`, these are about buying everything separately.
pub fn allowance(way: read Package?, item: Item) -> Cents? { way?.allowance(item) }

// An allowance supplies nothing.
pub fn supplied(way: read Package?, item: Item) -> Int {
  if allowance(way, item) is not none { return 0 }
  way?.contents.get(item) else 0
}
