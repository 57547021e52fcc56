// The page's address, such as ?apartment=12&mode=deep. No other file knows its form.
import router
import ./generator/apartment { Number }
import ./rules/run { Mode }

pub fn number() -> Number? { Number.of(try router.query("apartment")?.to_int()) }

pub fn mode() -> Mode {
  if router.query("mode") == "deep" { :deep } else { :quick }
}

pub fn show(number: Number, mode: Mode) {
  router.replace(
    if mode == :deep { "?apartment={number}&mode=deep" } else { "?apartment={number}" }
  )
}
