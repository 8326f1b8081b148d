import ./fixtures { ana, ben, cleo, dev, flat, lamp_id, lamp_lent_by, new_year, sofa, sofa_id }

const today = new_year(2024)
const past_stay = Stay { moved_in: new_year(2020), moved_out: new_year(2023) }

test "a roommate needs a name of their own, and dates that are in order" {
  var home = flat()
  expect home.add_person(" ", past_stay) fails Refusal.no_name
  expect home.add_person(" ANA ", past_stay) fails Refusal.name_taken
  backward = Stay { moved_in: today, moved_out: new_year(2023) }
  expect home.add_person("Eli", backward) fails Refusal.dates_out_of_order
  home.correct_person(ana, "ANA", past_stay)
  expect home.person(ana)?.name == "ANA"
}

test "nobody is archived while they own a share or have something on loan" {
  var home = flat()
  home.correct_person(ben, "Ben", past_stay)
  expect home.archive(ben, today) fails Refusal.still_owns(_)
  home.delete_item(sofa_id)
  expect home.archive(ben, today) fails Refusal.still_owns(_)
  home.delete_item(lamp_id)
  home.archive(ben, today)
}

test "nobody is archived before their moving day" {
  var home = flat()
  expect home.archive(dev, today) fails Refusal.still_lives_here(_)
  home.correct_person(dev, "Dev", past_stay)
  expect home.archive(dev, new_year(2022)) fails Refusal.still_lives_here(_)
}

test "someone who's archived can't be given anything until they're brought back" {
  var home = flat()
  home.correct_person(dev, "Dev", past_stay)
  home.archive(dev, today)
  expect home.add_item(lamp_lent_by(dev)) fails Refusal.archived(_)
  expect home.correct_item(lamp_id, lamp_lent_by(dev)) fails Refusal.archived(_)
  home.unarchive(dev)
  home.correct_item(lamp_id, lamp_lent_by(dev))
}

test "a deleted item's id isn't used again" {
  var home = flat()
  home.delete_item(lamp_id)
  expect home.add_item(sofa()) != lamp_id
}

test "a saved household in which an owner is archived isn't read" {
  var home = flat()
  home.correct_person(dev, "Dev", past_stay)
  saved = json.encode(home)
  expect json.try_decode<Household>(saved) == home
  expect json.try_decode<Household>(saved.replace(`"is_archived":false`, `"is_archived":true`))
    is none
}
