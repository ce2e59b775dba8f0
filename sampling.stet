// Draws several members without replacement, and leaves the groups as they were.

part of groups

// This is too large for a member to keep.
const unknown_slot = 1 << 32

// Draws up to `count` keys without replacement. It removes each member that it draws, and then
// undoes the removals in reverse. Every member ends up where it was, so the index needn't be told.
pub fn Groups.sample(edit self, edit rng: Rng, count: Size) -> List<K> {
  spec is_sound = (old self).is_valid() and (old self).has_distinct_keys()

  claim if (old self).is_valid() { @is_valid() and @has_same_members(old self) }
  claim every place: Place { identical(@at(place), (old self).at(place)) }
  claim result.size <= count
  claim if is_sound {
    (old self).are_drawable(result)
      and (result.size == count or every key: K {
        if (old self).has_weight(key) {
          any drawn in result { identical(drawn, key) }
        }
      })
  }

  var removed = List<(Place, Member<K>)>()
  for done in 0..count {
    // The second loop keeps this true too, until there's nothing left to put back.
    invariant @can_restore(old self, removed)
    invariant removed.size == done
    invariant if is_sound {
      @is_left_after(old self, removed.map(((_, member)) => member.key))
    }

    place = @draw(edit rng) else break
    spec (was, drawn) = (self, removed.map(((_, member)) => member.key))
    removed.push((place, @take_out(place)))
    proof if is_sound {
      @is_left_after_one_more(old self, was, drawn, removed[done].1.key)
    }
  }

  keys = removed.map(((_, member)) => member.key)
  while removed.pop() is some((place, member)) {
    invariant @can_restore(old self, removed)

    @put_back(place, member)
  }

  proof @layout_decides_the_rest(old self)
  keys
}

inline fn Groups.take_out(edit self, place: Place) -> Member<K> {
  spec is_sound = (old self).is_valid() and (old self).has_distinct_keys()

  claim group_of(result.weight()) == place.group and identical((old self).at(place), some(result))
  claim if is_sound {
    @is_valid() and @has_distinct_keys() and @has_weights_after(old self, result.key, none)
  }

  claim if (old self).has_exact_totals() { @has_exact_totals() }
  claim identical(with_member(@layout(), place, result), (old self).layout())

  (weight, word) = (@member(place).weight(), @member(place).word)
  key = @swap_remove(place, weight)
  proof if is_sound { @removal_loses_one_key(old self, place, key) }
  Member { key, word }
}

// Undoes the latest `take_out`.
fn Groups.put_back(edit self, place: Place, take member: Member<K>) {
  claim if (old self).has_exact_totals() { @has_exact_totals() }
  claim if group_of(member.weight()) == place.group {
    identical(@layout(), with_member((old self).layout(), place, member))
  }

  (weight, slot) = (member.weight(), member.slot() else unknown_slot)
  prove pack(weight, slot) == member.word
  @push(member.key, weight, slot)
  spec pushed = @by_number
  prove identical(@layout(), (old self).layout_after_push(old member))
  edit members = @by_number.own(place.group).members
  members.swap(place.position, members.size - 1)
  proof @by_number.follows_edit(pushed, place.group)
  prove if (old self).has_exact_totals() { @by_number.get(place.group).has_exact_total() }
}
