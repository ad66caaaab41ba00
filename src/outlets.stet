// What the ponds' outlets add to one crop's turn. No pond is filled during that turn, so each
// outlet is open from its first minute, until the turn ends or the pond hasn't a minute's outflow
// left.
import ./channel { Milliliters }
import ./pond_rules { arrives_from, can_run, from_outlets, let_out, outflow }
import ./timetable { Release }
import ./village { Village }

// An outlet that can run for `minutes`, and what reaches the crop from it in each of them.
pub data Feed { pond: Size, minutes: Size, arriving: Milliliters }

// How many whole minutes this pond's outlet can run for this plot, when the pond has `held`.
pub fn minutes_available(village: Village, pond: Size, held: Milliliters, plot: Size) -> Size {
  claim result == can_run(village, pond, held, plot)

  per_minute = village.holdings[pond].plot.outflow()
  if held >= per_minute and village.serves(pond, plot) { held / per_minute } else { 0 }
}

// There's one feed for each of these ponds that can let out to the plot, and no other.
pub spec fn are_the_feeds(
  village: Village,
  ponds: [Size],
  held: [Milliliters],
  plot: Int,
  all: [Feed],
) -> Bool {
  (every feed in all {
    feed.pond < held.size
      and feed.minutes == can_run(village, feed.pond, held[feed.pond], plot) > 0
      and feed.arriving == arrives_from(village, feed.pond, plot)
  })
    and every pond in 0..held.size {
      all.count(feed => feed.pond == pond)
        == if can_run(village, pond, held[pond], plot) > 0 {
          ponds.count(each => each == pond)
        } else {
          0
        }
    }
}

// The outlets of these ponds that open for this plot. `held` has an amount for each plot.
pub fn feeds(village: Village, ponds: [Size], held: [Milliliters], plot: Size) -> List<Feed> {
  claim are_the_feeds(village, ponds, held, plot, result)
  claim result.sum(feed => feed.arriving) <= ponds.sum(pond => outflow(village, pond))

  var all = List<Feed>()
  if village.is_pond(plot) { return all }
  for at, pond in ponds {
    invariant are_the_feeds(village, ponds[..at], held, plot, all)
    invariant all.sum(feed => feed.arriving) <= ponds[..at].sum(each => outflow(village, each))

    minutes = minutes_available(village, pond, held[pond], plot)
    if minutes == 0 { continue }
    below = village.holdings[plot].route[village.holdings[pond].route.size..]
    arriving = village.after_seepage(village.holdings[pond].plot.outflow(), below)
    all.push(Feed { pond, minutes, arriving })
  }

  all
}

// What reaches the crop from these feeds in the first `minutes` of its turn.
pub spec fn fed(feeds: [Feed], minutes: Int) -> Int {
  feeds.sum(feed => min(feed.minutes, minutes) * feed.arriving)
}

// What reaches it in the minute after those.
pub spec fn feeding(feeds: [Feed], minutes: Int) -> Int {
  claim 0 <= result <= feeds.sum(feed => feed.arriving)

  feeds.sum(feed => if feed.minutes > minutes { feed.arriving } else { 0 })
}

// Minutes in which no pond runs out can be taken together.
pub proof fn feeding_is_steady(feeds: [Feed], done: Int, more: Int) {
  require more >= 0 and every feed in feeds { feed.minutes <= done or feed.minutes >= done + more }

  claim fed(feeds, done + more) == fed(feeds, done) + more * feeding(feeds, done)

  if not feeds.is_empty() { feeding_is_steady(feeds[..feeds.size - 1], done, more) }
}

// What leaves the ponds in a turn of this many minutes.
pub fn releases(village: Village, feeds: [Feed], turn_minutes: Size) -> List<Release> {
  claim are_the_releases(village, feeds, turn_minutes, result)

  feeds.map(feed => {
    minutes = min(feed.minutes, turn_minutes)
    Release {
      pond: feed.pond,
      minutes,
      water: minutes * village.holdings[feed.pond].plot.outflow(),
    }
  })
}

pub spec fn are_the_releases(
  village: Village,
  feeds: [Feed],
  minutes: Int,
  all: [Release],
) -> Bool {
  all.size == feeds.size and every at, release in all {
    release.pond == feeds[at].pond
      and release.minutes == min(feeds[at].minutes, minutes)
      and release.water == release.minutes * outflow(village, release.pond)
  }
}

// The releases bring the crop what its feeds do.
pub proof fn releases_arrive(
  village: Village,
  plot: Int,
  feeds: [Feed],
  minutes: Int,
  all: [Release],
) {
  require are_the_releases(village, feeds, minutes, all)
  require every feed in feeds { feed.arriving == arrives_from(village, feed.pond, plot) }

  claim from_outlets(village, plot, all) == fed(feeds, minutes)

  if not all.is_empty() {
    releases_arrive(village, plot, feeds[..all.size - 1], minutes, all[..all.size - 1])
  }
}

// A pond that can run for `runs` minutes lets that out once for each of its feeds.
pub proof fn releases_leave(
  village: Village,
  feeds: [Feed],
  minutes: Int,
  all: [Release],
  pond: Int,
  runs: Int,
) {
  require are_the_releases(village, feeds, minutes, all)
  require every feed in feeds { feed.pond != pond or feed.minutes == runs }

  claim let_out(all, pond)
    == feeds.count(feed => feed.pond == pond) * (min(runs, minutes) * outflow(village, pond))

  if not all.is_empty() {
    releases_leave(village, feeds[..all.size - 1], minutes, all[..all.size - 1], pond, runs)
  }
}
