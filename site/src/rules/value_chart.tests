import ./deal { Deal }
import ./fixtures { ana, ben, cleo, flat, new_year, sofa_id }
import ./household { Proposal }
import ./story { chapters }

test "the bands change hands at a buyout, and lie flat once the value is gone" {
  var home = flat()
  deals = [(sofa_id, Deal.buyout(ana, [ben]))]
  home.settle(Proposal { occasion: :move_out(ana, none), day: new_year(2022), deals })
  sofa = home.items[sofa_id]
  :shared(asset) = sofa.tenure else panic("it's shared")

  // The chart runs for eight years. The sofa has lost half its value after two, and all after four.
  bands = value_chart(sofa, asset, chapters(home, sofa_id), new_year(2027)).bands
  outlines =
    bands.map(band => band.corners.map(((x, y)) => "{x.to_fixed(0)},{y.to_fixed(0)}").join(" "))
  expect bands.map(band => band.owner) == [ana, ben, cleo, ben, cleo]
  expect outlines[0] == "0,50 25,25 25,0 0,0"
  expect outlines[2] == "0,100 25,50 25,42 0,83"
  expect outlines[3] == "25,42 50,0 100,0 100,0 50,0 25,0"
}

test "a thing that was bought on a leap day lies flat too" {
  asset = Asset.bought(600_00, 20, Shares.evenly([ana]))
  since = Date { year: 2020, month: 2, day: 29 }
  rug = Item { name: "Rug", kind: :rug, since, tenure: :shared(asset) }

  // Its last month is full on 1 March 2025. The day before, it's still worth $10.
  corners = value_chart(rug, asset, [], new_year(2027)).bands[0].corners
  expect corners.map(((_, height)) => height) == [100.0, 0.0, 0.0, 0.0, 0.0, 0.0]
}
