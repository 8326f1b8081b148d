import ./fixtures { ana, ben, cleo, dev }

test "a leaver's third goes to the other two, who then own half each" {
  shares = Shares.evenly([ana, ben, cleo]).without(cleo, [ana, ben])
  expect shares.owners() == [ana, ben]
  expect shares.of(ana) == whole / 2 and shares.of(ben) == whole / 2
}

test "a newcomer's share comes from each owner in proportion" {
  shares = Shares.as_paid([ana, ben], [300_00, 100_00]).with_newcomer(dev)
  expect [ana, ben, dev].map(person => Int(shares.of(person))) == [whole / 2, whole / 6, whole / 3]
}

test "someone who paid nothing isn't an owner" {
  expect Shares.as_paid([ana, ben], [0, 5]).owners() == [ben]
}

type ThirdOfMaxPrice = Int where 1 <= it <= 33_333_333

test "dividing the price gives back exactly what each payer paid" (paid: [ThirdOfMaxPrice; 3]) {
  cents = paid.map(amount => Int(amount))
  expect Shares.as_paid([ana, ben, cleo], cents).divide(cents.sum()).values() == cents
}

test "saved shares that fall short of the whole aren't read" {
  expect json.try_decode<Shares>(`{"parts":[[0,720720000]]}`) is not none
  expect json.try_decode<Shares>(`{"parts":[[0,720719999]]}`) is none
}

test "saved shares in which an owner has nothing aren't read" {
  expect json.try_decode<Shares>(`{"parts":[[0,720719999],[1,1]]}`) is not none
  expect json.try_decode<Shares>(`{"parts":[[0,720720000],[1,0]]}`) is none
}

test "an odd cent goes to whoever lost the most by rounding, or else to the first of them" {
  expect Shares.as_paid([ana, ben, cleo], [3, 2, 1]).divide(1_00).values() == [50, 33, 17]
  expect Shares.evenly([cleo, ana, ben]).divide(1_01).map((owner, cents) => (owner, cents))
    == [(cleo, 34), (ana, 34), (ben, 33)]
}
