import ../rules/fractions { slices }
import ../rules/item { Item }
import ../words { lender_name, name_of }
import ./people { Dot }

// Says in one line whose a thing is.
pub view Owners(item: Item) {
  <span class="owners">
    match item.tenure {
      :shared(asset) => for slice in slices(asset.shares) {
        <span class="owner"><Dot id={slice.owner}/>"{name_of(slice.owner)} {slice.label}"</span>
      }
      :lent(lender) => <span class="owner">"Lent by {lender_name(lender)}"</span>
    }
  </span>
}
