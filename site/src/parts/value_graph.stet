import locale
import ../rules/item { Asset, Item, ItemId }
import ../rules/story
import ../rules/value_chart { value_chart }
import ../store
import ../words { amount, name_of }
import ./axis { Axis }
import ./people { Dot, color_class }

// A thing's falling value, in its owners' colors as those have changed.
pub view ValueGraph(id: ItemId, item: Item, asset: Asset) {
  live chart = value_chart(item, asset, story.chapters(store.home, id), store.today)
  live last = @chart.span.last

  <figure class="graph">
    <div class="key" aria-hidden="true">
      for owner in Set.of(@chart.bands.map(band => band.owner)) key Int(owner) {
        <span><Dot id={owner}/>" {name_of(owner)}"</span>
      }
    </div>
    <div class="plot">
      <svg viewBox="0 0 100 100" preserveAspectRatio="none" aria-hidden="true">
        for position, band in @chart.bands key position {
          <polygon
            class={color_class(band.owner)}
            points={band.corners
              .map(((x, y)) => "{x.to_fixed(1)},{(100.0 - y).to_fixed(1)}")
              .join(" ")}
          />
        }
      </svg>
      <Axis span={@chart.span} today={store.today}/>
    </div>
    <figcaption class="hint">
      "From {amount(asset.price)} on {locale.date(item.since)} to {amount(item.worth_on(@last))} on {locale.date(@last)}. Only full months count."
    </figcaption>
  </figure>
}
