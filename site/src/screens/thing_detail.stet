// One thing: whose it is, what it's worth, and how it came to be that way.
import icons { Icon }
import locale
import ../dialogs/current
import ../parts/drawing { Drawing }
import ../parts/people { Face }
import ../parts/value_graph { ValueGraph }
import ../refusals { attempt }
import ../rules/fractions { slices }
import ../rules/item { Asset, Item, ItemId }
import ../rules/overview
import ../rules/story
import ../screen { Screen }
import ../statement { describe_deal }
import ../store
import ../words { amount, lender_name, name_of }

pub view ThingDetail(id: ItemId, item: Item) {
  <title>"{item.name} · Whose Sofa?"</title>
  <header>
    <hgroup>
      <h1>{item.name}</h1>
      <p class="summary">{summarize(item)}</p>
    </hgroup>
    <div class="row screen-only">
      if not store.home.has_history(id) {
        <button class="ghost" on.click={delete(id, item.name)}>
          <Icon name={icons.trash_2}/>"Delete"
        </button>
      }
      <button on.click={current.open(:edit_item(id))}><Icon name={icons.pencil}/>"Edit"</button>
      if item.is_here() {
        <button class="primary" on.click={current.open(:part_with(id))}>
          <Icon name={icons.truck}/>
          if item.is_lent() { "Give it back" } else { "Part with it" }
        </button>
      }
    </div>
  </header>
  <div class="halves">
    <section class="panel portrait">
      <div class="stage"><Drawing kind={item.kind} shares={item.shares()}/></div>
      match item.tenure {
        :shared(asset) => if item.is_here() { <OwnerList item={item} asset={asset}/> }
        :lent(_) => <p class="muted">"A loan has no shares, and is never bought out."</p>
      }
    </section>
    <section class="panel story">
      <h2>"Its story"</h2>
      if item.tenure is :shared(asset) and asset.price > 0 {
        <ValueGraph id={id} item={item} asset={asset}/>
      }
      <Story id={id} item={item}/>
    </section>
  </div>
}

view OwnerList(item: Item, asset: Asset) {
  <ul class="owner-list">
    for slice in slices(asset.shares) {
      <li>
        <Face id={slice.owner}/>
        <span class="name">"{name_of(slice.owner)} owns {slice.label}"</span>
        <span class="amount">{amount(overview.worth_to(item, slice.owner, store.today))}</span>
      </li>
    }
  </ul>
}

view Story(id: ItemId, item: Item) {
  <ol class="chapters">
    <li><time>{locale.date(item.since)}</time><span>{describe_arrival(item)}</span></li>
    for chapter in story.chapters(store.home, id) {
      <li>
        <time>{locale.date(chapter.day)}</time>
        <a href={Screen.settlement(chapter.number).link()}>{describe_deal(chapter.line)}</a>
      </li>
    }
  </ol>
}

fn summarize(item: Item) -> Text {
  if item.left_on is some(day) {
    verb = if day > store.today { "Leaves" } else { "Left" }
    return "{verb} the home on {locale.date(day)}"
  }

  match item.tenure {
    :shared(asset) => {
      wear = if asset.rate == 0 {
        "keeps its value"
      } else {
        "loses {asset.rate}% of its price a year"
      }

      "Worth {amount(item.worth_on(store.today))} today, and {wear}"
    }
    :lent(lender) => "On loan from {lender_name(lender)}"
  }
}

fn describe_arrival(item: Item) -> Text {
  match item.tenure {
    :shared(asset) => {
      payers = asset.paid_by.divide(asset.price)
        .map((payer, cents) => "{name_of(payer)} ({amount(cents)})")
      "Bought for {amount(asset.price)} by {locale.list(payers)}"
    }
    :lent(lender) => "Lent by {lender_name(lender)}"
  }
}

fn delete(id: ItemId, name: Text) {
  if not attempt(home => home.delete_item(id)) { return }
  screen.go(:belongings)
  store.announce("{name} is deleted.")
}
