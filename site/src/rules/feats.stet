// Which shows get on the season's poster.
import ./act { Show }

pub const poster_size = 5

// The rarest stunts that were landed, rarest first. Of two that are as rare, the earlier leads.
pub fn greatest_feats(shows: [Show]) -> List<Show> {
  claim result.size == min(poster_size, shows.count(show => show.is_landed()))
  claim every feat in result { shows.has(feat) and feat.is_landed() }
  claim every feat in result { result.count_of(feat) <= shows.count_of(feat) }
  claim every at in 1..result.size { result[at - 1].offer.ways <= result[at].offer.ways }

  // No feat is left off in favor of an easier one, even if the same feat was landed twice.
  claim every show in shows {
    if show.is_landed() and result.count_of(show) < shows.count_of(show) {
      every feat in result { feat.offer.ways <= show.offer.ways }
    }
  }

  var feats = shows.filter(show => show.is_landed())
  feats.sort_by(show => show.offer.ways)
  feats.truncate(poster_size)
  feats
}
