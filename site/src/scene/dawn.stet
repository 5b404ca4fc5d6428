// The way to dawn makes no difference, so skipping ends as waiting does.
import ../rules/counts { Keeper }
import ../rules/night { Night }
import ../rules/pen { Number }
import ./boasts { boast_of }
import ./poster { Poster }

pub proof fn every_dawn_is_alike(skipped: Night, waited: Night) {
  require skipped.is_over() and waited.is_over() and skipped.sign() == waited.sign()
  claim every number: Number { skipped.coat_of(number) == waited.coat_of(number) }
  claim every i in 0..1000 {
    if skipped.heap.is_settled() and waited.heap.is_settled() {
      identical(
        skipped.heap.spot_of(skipped.heap.sheep[i]),
        waited.heap.spot_of(waited.heap.sheep[i]),
      )
    }
  }

  claim every keeper: Keeper { boast_of(skipped, keeper) == boast_of(waited, keeper) }
  claim identical(Poster(skipped), Poster(waited))
}
