// Gives a booklet another name, and changes nothing else about it.
part of spool

// No booklet has this name, and no sheet is printing or listed under it.
pub spec fn Spool.is_unused(self, name: Name) -> Bool {
  not @booklets.has(name)
    and @feeding?.name != name
    and every discard in @discards { discard.placed.name != name }
}

// They have the same paper loaded, and the same booklets in the same order, and just that one name
// differs.
pub spec fn is_renamed(before: Spool, after: Spool, name: Name, new_name: Name) -> Bool {
  after.paper == before.paper
    and after.booklets.size == before.booklets.size
    and every at in 0..before.booklets.size {
      was_named = before.booklets.key_at(at)
      after.booklets.key_at(at) == (if was_named == name { new_name } else { was_named })
        and identical(after.booklets.value_at(at), before.booklets.value_at(at))
    }
}

// The booklet's own entries take its new name, and those that a canceled booklet left don't.
spec fn Discard.has_followed(self, was: Discard, name: Name, new_name: Name) -> Bool {
  is_own = was.placed.name == name and was.reason is not :canceled and not was.placed.is_stray
  @is_same_entry(was)
    and @placed.name == (if is_own { new_name } else { was.placed.name })
    and @placed.is_stray == was.placed.is_stray
}

pub fn Spool.rename(edit self, name: Name, new_name: Name) {
  claim succeeds == ((old @booklets).has(name) and (old self).is_unused(new_name))
  claim if succeeds {
    is_renamed(old self, self, name, new_name)
  } else {
    identical(self, old self)
  }

  // No booklet is replaced or lost, and the old name is free.
  claim if succeeds {
    not @booklets.has(name) and every other, was in old @booklets {
      @booklets.get(if other == name { new_name } else { other }) is some(kept)
        and identical(kept, was)
    }
  }

  // Nor does any name come to stand for a booklet that it shouldn't.
  claim if succeeds {
    every other: Name {
      other == name
        or identical(
          @booklets.get(other),
          (old @booklets).get(if other == new_name { name } else { other }),
        )
    }
  }

  claim if succeeds {
    match old @feeding {
      some(was) => @feeding
        == PlacedSheet { ..was, name: if was.name == name { new_name } else { was.name } }
      none => @feeding is none
    }
  }

  claim if succeeds {
    @discards.size == (old @discards).size
      and every at, was in old @discards { @discards[at].has_followed(was, name, new_name) }
  }

  // Staff go by the name, so no other booklet's sheets may seem to be this one's.
  claim if succeeds {
    (@feeding?.name != new_name or (old @feeding)?.name == name)
      and every at, was in old @discards {
        @discards[at].placed.name != new_name or was.placed.name == name
      }
  }

  if not @booklets.has(name) { fail Refusal.no_such_booklet(name) }
  if @booklets.has(new_name) { fail Refusal.name_taken(new_name) }
  if @has_sheets_printing_or_listed(new_name) { fail Refusal.name_has_sheets(new_name) }

  // The map is built again in the same order, since that settles ties of service time.
  var renamed = Map<Name, Booklet>()
  for other, wanted in @booklets {
    renamed[if other == name { new_name } else { other }] = wanted
  }

  @booklets = renamed

  if edit @feeding is some(fed) and fed.name == name { fed.name = new_name }
  for edit discard in @discards {
    if discard.placed.name == name and not discard.is_of_canceled_booklet() {
      discard.placed.name = new_name
    }
  }

  if edit @hold is some(:bad_page(page)) and page.name == name { page.name = new_name }
}

pub proof fn rename_keeps_the_order(before: Spool, after: Spool, name: Name, new_name: Name) {
  require is_renamed(before, after, name, new_name)
  claim after.by_service_time()
    == before.by_service_time().map(other => if other == name { new_name } else { other })

  spec was = before.by_service_time()
  spec expected = was.map(other => if other == name { new_name } else { other })
  prove every at in 0..was.size {
    before.booklets.has(was[at])
      and after.booklets.position(expected[at]) == before.booklets.position(was[at])
  }

  prove after.booklets.keys()
    == before.booklets.keys().map(other => if other == name { new_name } else { other })
  permutation_map(was, before.booklets.keys(), other => if other == name {
    new_name
  } else {
    other
  })

  same_members_sorted(after.by_service_time(), expected, (a, b) => after.goes_before(a, b))
}
