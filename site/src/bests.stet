// The player's bests, as the browser keeps them. No other file knows where they're kept.
import storage
import ./rules/records { Records }
import ./rules/run { Mode }

// Each way to play has a slot of its own, so a tab from before there were two can't drop any bests.
// A slot can't be returned from a function, so reading and writing each have to match on the way.
live quick = storage.slot("records", Records())
live deep = storage.slot("deep_records", Records())

pub fn of(mode: Mode) -> Records {
  match mode {
    :quick => @quick.value
    :deep => @deep.value
  }
}

pub fn note(mode: Mode, number: Int, percent: Int) {
  match mode {
    :quick => @quick.change(it => it.note(number, percent))
    :deep => @deep.change(it => it.note(number, percent))
  }
}
