// The one dialog that's open. Any screen can ask for any of them.
import ../rules/item { ItemId }
import ../rules/person { PersonId }
import ../rules/settlement { PaymentId }
import ../store
import ./buy_in_form { BuyInForm }
import ./combine_form { CombineForm }
import ./household_form { HouseholdForm }
import ./item_form { ItemForm }
import ./move_out_form { MoveOutForm }
import ./part_form { PartForm }
import ./part_with_form { PartWithForm }
import ./person_form { PersonForm }
import ./restore { RestoreDialog }
import ./take_back { TakeBackQuestion }

pub type Request =
  | add_person
  | edit_person(PersonId)
  | add_item
  | edit_item(ItemId)
  | part_with(ItemId)
  | move_out(PersonId)
  | buy_in(PersonId)
  | pay_part(PaymentId)
  | combine
  | take_back(settlement: Int)
  | new_household
  | rename_household
  | restore

var request: Request? = none

pub fn open(wanted: Request) { @request = wanted }

fn close() { @request = none }

pub view CurrentDialog() {
  wanted = @request else return

  match wanted {
    :add_person => <PersonForm on.close={close()}/>
    :edit_person(id) => <PersonForm id={id} on.close={close()}/>
    :add_item => <ItemForm on.close={close()}/>
    :edit_item(id) => <ItemForm id={id} on.close={close()}/>
    :part_with(id) => if store.home.items.get(id) is some(item) {
      <PartWithForm id={id} item={item} on.close={close()}/>
    }
    :move_out(id) => <MoveOutForm leaver={id} on.close={close()}/>
    :buy_in(id) => <BuyInForm buyer={id} on.close={close()}/>
    :pay_part(id) => <PartForm id={id} on.close={close()}/>
    :combine => <CombineForm on.close={close()}/>
    :take_back(number) => <TakeBackQuestion number={number} on.close={close()}/>
    :new_household => <HouseholdForm is_new on.close={close()}/>
    :rename_household => <HouseholdForm is_new={false} on.close={close()}/>
    :restore => <RestoreDialog on.close={close()}/>
  }
}
