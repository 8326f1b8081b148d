// Adding, correcting and archiving roommates.
part of household

pub fn Household.person(self, id: PersonId) -> Person? { @people.get(Int(id)) }

pub fn Household.moving_day(self, id: PersonId) -> Date? { @person(id)?.stay.moved_out }

pub fn Household.add_person(edit self, name: Str, stay: Stay) -> PersonId {
  id = PersonId(@people.size)
  @check_details(id, name, stay)
  @people.push(Person { name: unicode.trim(name), stay })
  id
}

pub fn Household.correct_person(edit self, id: PersonId, name: Str, stay: Stay) {
  @check_active([id])
  @check_details(id, name, stay)
  @people[Int(id)] = Person { name: unicode.trim(name), stay }
}

fn Household.check_details(self, id: PersonId, name: Str, stay: Stay) {
  if unicode.trim(name).is_empty() { fail Refusal.no_name }
  if not stay.is_in_order() { fail Refusal.dates_out_of_order }
  for position, other in @people {
    is_namesake = unicode.name_key(other.name) == unicode.name_key(name)
    if is_namesake and position != Int(id) { fail Refusal.name_taken }
  }
}

pub fn Household.archive(edit self, id: PersonId, today: Date) {
  spec has_left = old @person(id) is some(person) and person.stay.has_ended_by(today)
  claim succeeds == (has_left and not old @holds_anything(id))
  claim if fails { identical(self, old self) } else { @people[Int(id)].is_archived }

  // Said from the owner's side: no share of a thing that's here is left with someone archived.
  claim if succeeds {
    every _, item in @items {
      if item.is_here() and item.tenure is :shared(asset) { asset.shares.of(id) == 0 }
    }
  }

  // Nor is anything left that they lent.
  claim if succeeds {
    every _, item in @items {
      item.left_on is not none or item.tenure != :lent(:roommate(id))
    }
  }

  person = @person(id) else fail Refusal.unknown_person
  if @holds_anything(id) { fail Refusal.still_owns(id) }
  if not person.stay.has_ended_by(today) { fail Refusal.still_lives_here(id) }
  @people[Int(id)].is_archived = true
}

pub fn Household.holds_anything(self, id: PersonId) -> Bool {
  claim result == any _, item in @items { item.holders().has(id) }

  @items.any((_, item) => item.holders().has(id))
}

pub fn Household.unarchive(edit self, id: PersonId) {
  if @person(id) is none { fail Refusal.unknown_person }
  @people[Int(id)].is_archived = false
}

fn Household.check_active(self, ids: [PersonId]) {
  claim succeeds == are_active(@people, ids)

  for id in ids {
    person = @person(id) else fail Refusal.unknown_person
    if person.is_archived { fail Refusal.archived(id) }
  }
}

fn is_active(people: [Person], id: PersonId) -> Bool {
  people.get(Int(id)) is some(person) and not person.is_archived
}

fn are_active(people: [Person], ids: [PersonId]) -> Bool { ids.all(id => is_active(people, id)) }
