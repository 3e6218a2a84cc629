// Follows chains of mentions among formulas, to find what's carried and what the forecast uses.
import ./formula { Formula }

// Whether `found` has `names`, and all that the formulas in it mention.
spec fn is_closed(found: Set<Text>, names: [Text], formulas: [Formula]) -> Bool {
  every name in names { found.has(name) } and every each in formulas {
    if found.has(each.name) {
      every name in each.mentions() { found.has(name) }
    }
  }
}

// Adds what the formulas among `names` mention, directly or through other formulas.
pub fn with_all_they_mention(names: [Text], formulas: [Formula]) -> Set<Text> {
  // Nothing is missed, and nothing could be left out.
  claim is_closed(result, names, formulas)
  claim every other: Set<Text> {
    if is_closed(other, names, formulas) {
      every name in result { other.has(name) }
    }
  }

  by_name = formulas.group_by(each => each.name)
  var found = Set.of(names), waiting = copy names
  while waiting.pop() is some(name) {
    invariant every each in names { found.has(each) }
    invariant every each in waiting { found.has(each) }
    invariant every each in formulas {
      if found.has(each.name) and not waiting.has(each.name) {
        every mention in each.mentions() { found.has(mention) }
      }
    }

    invariant every other: Set<Text> {
      if is_closed(other, names, formulas) {
        every each in found { other.has(each) }
      }
    }

    named = by_name.get(name) else continue  // An assumption mentions nothing.
    mentions = named.flat_map(each => each.mentions())

    // Those are all that a formula of this name mentions, and any closed set has them.
    prove every each in formulas {
      if each.name == name {
        named.has(each) and every mention in each.mentions() { mentions.has(mention) }
      }
    }

    prove every each in named { formulas.has(each) and each.name == name }
    prove every other: Set<Text> {
      if is_closed(other, names, formulas) {
        every each in mentions { other.has(each) }
      }
    }

    // Nothing else is added, and whatever is new waits its turn.
    spec found_before = found
    spec waiting_before = waiting
    for at, each in mentions {
      invariant every done in mentions[..at] { found.has(done) }
      invariant every known in found_before { found.has(known) }
      invariant every known in waiting_before { waiting.has(known) }
      invariant every known in found { found_before.has(known) or waiting.has(known) }
      invariant every known in found { found_before.has(known) or mentions.has(known) }

      if found.add(each) { waiting.push(each) }
    }
  }

  found
}
