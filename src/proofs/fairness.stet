part of shedding

// A pick that hasn't been offered never moves ahead. Whatever the usual steps switch off before it
// is already off when its step comes.
pub proof fn only_offered_picks_move_ahead(
  plan: Plan,
  today: Loads,
  offered: [Pick],
  pick: Pick,
  usually_taken: Size,
  taken: Size,
) {
  require ranked(plan, today, offered) returns _
  require steps(plan, today, ranked(plan, today, [])) returns _
  require steps(plan, today, ranked(plan, today, offered)) returns _

  spec usual = steps(plan, today, ranked(plan, today, []))
  spec order = ranked(plan, today, offered)
  spec shown = steps(plan, today, order)

  require plan.picks().has(pick) and not offered.has(pick) and not offered.is_empty()
  require usually_taken <= usual.size
    and is_still_on(plan, today, usual, usually_taken, pick.load_id)
  require taken < shown.size and shown[taken].going_off.has(pick.load_id)

  claim every id: Text {
    if is_still_on(plan, today, shown, taken, id) {
      is_still_on(plan, today, usual, usually_taken, id)
    }
  }

  if usually_taken > 0 {
    tiers = tiers_of(order, today)
    needed = tiers_of(plan.picks(), today)[usual[usually_taken - 1].picks_kept]
    kept = shown[taken].picks_kept

    // The usual steps still keep every pick that's ranked up to this one, and so all that those
    // need.
    prove not tiers[kept].has(pick.load_id)
    prove is_enough(today, order, kept + 1, needed)
    prove every id in tiers[kept + 1] { needed.has(id) }
  }
}

// Whatever is offered, nobody loses a pick that they haven't offered and would otherwise have kept.
pub proof fn offers_cost_nobody_else_a_pick(
  plan: Plan,
  today: Loads,
  figure: Int?,
  offered: [Pick],
  pick: Pick,
) {
  require left_on(plan, today, figure, []) returns _
  require left_on(plan, today, figure, offered) returns _
  require plan.picks().has(pick) and not offered.has(pick) and not offered.is_empty()
  require left_on(plan, today, figure, []).has(pick.load_id)
  claim left_on(plan, today, figure, offered).has(pick.load_id)

  if figure is some(limit) {
    usual = steps(plan, today, ranked(plan, today, []))
    shown = steps(plan, today, ranked(plan, today, offered))
    usually_due = due_count(plan, today, usual, figure)
    due = due_count(plan, today, shown, figure)
    if shown[..due].find_where(step => step.going_off.has(pick.load_id)) is some(taken) {
      only_offered_picks_move_ahead(plan, today, offered, pick, usually_due, taken)
      wiring.fewer_loads_draw_no_more(
        today,
        on_after(plan, today, shown, taken),
        on_after(plan, today, usual, usually_due),
      )
    }
  }
}
