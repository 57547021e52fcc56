// Which squares have to be cleaned, and which have been.
import ./floor { Area, Square }

pub data Share { cleaned: Int, target: Int } where 0 <= cleaned <= target

// This rounds down, so that it says 100 only when nothing is left.
pub fn Share.percent(self) -> Int {
  claim 0 <= result <= 100
  claim (result == 100) == (@cleaned == @target)
  claim if @target > 0 { result * @target <= 100 * @cleaned < (result + 1) * @target }

  if @target == 0 { 100 } else { 100 * @cleaned / @target }
}

// A set holds a square once, however often it's added.
pub type Cleaning { pub readonly target: Set<Square>, pub readonly cleaned: Set<Square> }
  claim every square in @cleaned { @target.has(square) }

pub fn Cleaning.new(take target: Set<Square>) -> Cleaning { Cleaning { target, cleaned: Set() } }

pub fn Cleaning.is_dusty(self, square: Square) -> Bool {
  @target.has(square) and not @cleaned.has(square)
}

// Cleans under a robot that has its middle on this square.
pub fn Cleaning.sweep(edit self, middle: Square) {
  claim identical(@target, old @target)
  claim every square: Square {
    @cleaned.has(square)
      == ((old @cleaned).has(square) or (@target.has(square) and middle.is_within_one_of(square)))
  }

  // Going over old ground earns nothing.
  claim if (old self).is_clean_around(middle) { @cleaned.size == old @cleaned.size }

  brushed = middle.footprint().squares()
  for done, square in brushed {
    invariant every i in 0..done {
      if @target.has(brushed[i]) { @cleaned.has(brushed[i]) }
    }

    if @is_dusty(square) { @cleaned.add(square) }
  }
}

pub spec fn Cleaning.is_clean_around(self, middle: Square) -> Bool {
  every square: Square {
    if middle.is_within_one_of(square) { not @is_dusty(square) }
  }
}

pub fn Cleaning.share(self) -> Share { Share { cleaned: @cleaned.size, target: @target.size } }

pub fn Cleaning.share_of(self, area: Area) -> Share {
  Share {
    cleaned: @cleaned.count(square => area.has(square)),
    target: @target.count(square => area.has(square)),
  }
}
