// The shapes of a chart of a thing's value over time, with a band for each owner's part of it.
import time { Date }
import ./fractions { Slice, slices }
import ./item { Asset, Item }
import ./person { PersonId }
import ./shares { Shares }
import ./span { Span, months_after }
import ./story { Chapter }
import ./wear { day_when_full, months_until_worthless }

// Its corners are percentages of the chart's width and of the thing's price.
pub data Band { owner: PersonId, corners: List<(F64, F64)> }

pub data ValueChart { span: Span, bands: List<Band> }

// It looks a year ahead, unless the thing has gone.
pub fn value_chart(item: Item, asset: Asset, chapters: [Chapter], today: Date) -> ValueChart {
  end = item.left_on else months_after(max(today, item.since), 12)
  span = Span {
    first: item.since,
    last: max(end, chapters.map(chapter => chapter.day).max() else end),
  }

  var bands = List<Band>(), from = span.first
  for chapter in chapters {
    // In a saved household, a settlement may have an earlier date than the one before it.
    to = max(from, chapter.day)
    bands += bands_between(from, to, chapter.line.before.shares() else continue, item, asset, span)
    from = to
  }

  bands += bands_between(from, span.last, asset.shares, item, asset, span)
  ValueChart { span, bands }
}

// How much of its price a thing is still worth, from 0 to 100.
fn percent_left(item: Item, asset: Asset, day: Date) -> F64 {
  100.0 * F64(item.worth_on(day)) / F64(max(1, asset.price))
}

fn bands_between(
  from: Date,
  to: Date,
  shares: Shares,
  item: Item,
  asset: Asset,
  span: Span,
) -> List<Band> {
  if from == to { return [] }

  // The line is straight, except where it reaches zero.
  var days: List<Date> = [from, to]
  if months_until_worthless(asset.rate) is some(months)
      and day_when_full(item.since, months) is some(worthless_from)
      and from < worthless_from < to {
    days.insert(1, worthless_from)
  }

  line = days.map(day => (span.percent(day), percent_left(item, asset, day)))
  slices(shares).map(slice => band_under(line, slice))
}

fn band_under(line: [(F64, F64)], slice: Slice) -> Band {
  top = line.map(((x, y)) => (x, y * slice.to_percent / 100.0))
  bottom = line.reversed().map(((x, y)) => (x, y * slice.from_percent / 100.0))
  Band { owner: slice.owner, corners: top + bottom }
}
