// Which squares have to be cleaned, and which have been.
import ./floor { Area, Square }

pub data Share { cleaned: Int, target: Int } where 0 <= cleaned <= target

// This rounds down, so that it says 100 only when nothing is left.
pub fn Share.percent(self) -> Int {
  claim 0 <= result <= 100
  claim (result == 100) == (@cleaned == @target)
  claim if @target > 0 { result * @target <= 100 * @cleaned < (result + 1) * @target }

  if @target == 0 { 100 } else { 100 * @cleaned / @target }
}

// A set holds a square once, however often it's added.
pub type Cleaning { pub readonly target: Set<Square>, pub readonly cleaned: Set<Square> }
  claim every square in @cleaned { @target.has(square) }

pub fn Cleaning.new(take target: Set<Square>) -> Cleaning { Cleaning { target, cleaned: Set() } }

pub fn Cleaning.is_dusty(self, square: Square) -> Bool {
  // Each square of the target is either dusty or cleaned, and no other square is either.
  claim Int(result) + Int(@cleaned.has(square)) == Int(@target.has(square))

  @target.has(square) and not @cleaned.has(square)
}

// Cleans under a robot that has its middle on this square.
pub fn Cleaning.sweep(edit self, middle: Square) {
  claim identical(@target, old @target)
  claim every square: Square {
    @cleaned.has(square)
      == ((old @cleaned).has(square) or (@target.has(square) and middle.is_within_one_of(square)))
  }

  // The count never drops, and going over old ground earns nothing.
  claim @cleaned.size >= old @cleaned.size
  claim if (old self).is_clean_around(middle) { @cleaned.size == old @cleaned.size }

  brushed = middle.footprint().squares()
  for done, square in brushed {
    invariant every i in 0..done {
      if @target.has(brushed[i]) { @cleaned.has(brushed[i]) }
    }

    if @is_dusty(square) { @cleaned.add(square) }
  }
}

pub spec fn Cleaning.is_clean_around(self, middle: Square) -> Bool {
  every square: Square {
    if middle.is_within_one_of(square) { not @is_dusty(square) }
  }
}

pub fn Cleaning.share(self) -> Share {
  claim never panics
  claim result.target == @target.size
  claim result.cleaned == @target.count(square => @cleaned.has(square))

  // It reads 100% exactly when no dust is left.
  claim (result.percent() == 100) == every square: Square { not @is_dusty(square) }

  proof counted_once(@cleaned.keys(), @target.keys(), _ => true, square => @cleaned.has(square))
  Share { cleaned: @cleaned.size, target: @target.size }
}

pub fn Cleaning.share_of(self, area: Area) -> Share {
  claim never panics
  claim result.target == @target.count(square => area.has(square))
  claim result.cleaned == @target.count(square => area.has(square) and @cleaned.has(square))

  // An area gets credit only for its own squares, and reads 100% exactly when it has no dust.
  claim (result.cleaned > 0) == any square in @cleaned { area.has(square) }
  claim (result.percent() == 100) == every square: Square {
    if area.has(square) { not @is_dusty(square) }
  }

  proof counted_once(
    @cleaned.keys(),
    @target.keys(),
    square => area.has(square),
    square => area.has(square) and @cleaned.has(square),
  )
  Share {
    cleaned: @cleaned.count(square => area.has(square)),
    target: @target.count(square => area.has(square)),
  }
}

// Two counts agree if they pick the same squares out of lists that have no repeats.
proof fn counted_once(
  one: [Square],
  other: [Square],
  in_one: fn(Square) -> Bool,
  in_other: fn(Square) -> Bool,
) {
  require one.all_distinct(square => square), other.all_distinct(square => square)
  require every square in one {
    if in_one(square) { other.has(square) and in_other(square) }
  }

  require every square in other {
    if in_other(square) { one.has(square) and in_one(square) }
  }

  claim one.count(in_one) == other.count(in_other)

  pigeonhole(one.filter(in_one), square => square, other.filter(in_other))
  pigeonhole(other.filter(in_other), square => square, one.filter(in_one))
}
