part of census

proof fn trade_keeps_kind(brief: Brief, names: [Size], wish: Wish) {
  require is_trade(brief, names), is_telling(wish, brief.rooms.size)
  claim is_telling(as_listed(renamed(wish, names)), brief.rooms.size)
  claim nameless(brief, as_listed(renamed(wish, names))) == nameless(brief, wish)
}

// Layouts whose censuses don't agree are distinct.
pub proof fn repeats_agree(
  brief: Brief,
  questions: [Question],
  a: Layout,
  b: Layout,
  of_a: Census,
  of_b: Census,
) {
  require a.rects.size == brief.rooms.size, b.rects.size == brief.rooms.size
  require are_questions_for(brief, questions)
  require is_census_of(a, brief.berth, questions, of_a),
    is_census_of(b, brief.berth, questions, of_b)
  claim differ(brief, a, b) or agree(of_a, of_b)

  differ_is_mutual(brief, b, a)
  prove every names: List<Size> {
    if is_repeat_by(names, brief, a, b) { are_within(of_a.allowed, of_b.within_reach) }
  } by {
    prove every slot, _ in of_a.allowed {
      count_allowed(a, brief.berth, questions, slot)
        <= count_within_reach(b, brief.berth, questions, slot)
    } by {
      met_stays_within_reach(brief, questions, names, a, b, slot)
    }
  }

  prove every names: List<Size> {
    if is_repeat_by(names, brief, b, a) { are_within(of_b.allowed, of_a.within_reach) }
  } by {
    prove every slot, _ in of_b.allowed {
      count_allowed(b, brief.berth, questions, slot)
        <= count_within_reach(a, brief.berth, questions, slot)
    } by {
      met_stays_within_reach(brief, questions, names, b, a, slot)
    }
  }
}

// The trade takes each wish that `a` meets to a different one that's within `b`'s reach.
proof fn met_stays_within_reach(
  brief: Brief,
  questions: [Question],
  names: List<Size>,
  a: Layout,
  b: Layout,
  slot: Int,
) {
  require are_questions_for(brief, questions), is_repeat_by(names, brief, a, b)
  claim count_allowed(a, brief.berth, questions, slot)
    <= count_within_reach(b, brief.berth, questions, slot)

  spec allowed = questions.filter(
    asked => asked.slot == slot and closeness_to(a, brief.berth, asked.wish) == :allowed
  )
  spec within_reach = questions.filter(
    asked => asked.slot == slot and closeness_to(b, brief.berth, asked.wish) != :far
  )
  prove allowed.all_distinct(asked => asked.wish)
  prove every asked in allowed { within_reach.has(after_trade(asked, names)) } by {
    prove closeness_to(b, brief.berth, after_trade(asked, names).wish) != :far
    prove questions.has(after_trade(asked, names))
  }

  pigeonhole(allowed, asked => after_trade(asked, names), within_reach)
}
