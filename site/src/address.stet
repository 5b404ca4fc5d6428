// The address holds the sign, so that a reload keeps it and a link shares it.
import router
import ./rules/counts { Count }
import ./rules/pattern { Sign }
import ./rules/pen { Width }
import ./rules/samples { Sample }

// A number that's missing or out of range is taken from the first sample.
pub fn read_sign() -> Sign {
  usual = Sample.awning.sign
  Sign(
    count_named("baker") else usual.counts.baker,
    count_named("barber") else usual.counts.barber,
    width_named("pen") else usual.width,
  )
}

fn count_named(name: Str) -> Count? { Count.of(try router.query(name)?.to_int()) }

fn width_named(name: Str) -> Width? { Width.of(try router.query(name)?.to_int()) }

pub fn write_sign(sign: Sign) {
  if sign == read_sign() { return }
  router.replace("?baker={sign.counts.baker}&barber={sign.counts.barber}&pen={sign.width}")
}
