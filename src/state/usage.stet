// The totals that memory.stet goes by, and forgetting ended orders to bring them down.
part of state

// `cost` adds up the memory that the orders need, by the name of their share. `first_end` finds the
// blinds that have an order to forget.
data BlindIndexes { cost: store.Index<Text>, first_end: store.Index<Moment> }

BlindIndexes is store.Indexes<Text, Blind> {
  fn add_keys(edit self, _name: Text, blind: Blind) {
    for share in Share.all {
      cost = share.cost_of(blind)
      if cost > 0 { @cost.add_amount(share.name, cost) }
    }

    if blind.first_end() is some(end) { @first_end.add(end) }
  }
}

pub fn State.usage(self) -> Usage { Usage.of(share => @blinds.sum_by(it => it.cost, share.name)) }

// A change may forget the orders that had ended by this time. They have to have ended by `now`,
// which polls go by, and also by `tx.now`, which `State.rules` goes by. Either can be the earlier,
// since `tx.now` is cut to a millisecond, and stands still when the clock is set back a little.
pub fn forgettable_by(now: Moment, tx: saved_state.Tx) -> Moment { min(now, tx.now) }

// Forgets the orders that had ended by that time, on up to this many blinds. Returns whether there
// were any.
pub fn State.forget_ended(edit self, ended_by: Moment, max_blinds: Size = Size.largest()) -> Bool {
  spec before = old self
  claim identical(@last_writes, before.last_writes)
  claim every name: Text {
    (@blinds.row(name) is none) == (before.blinds.row(name) is none)
  }

  // Freeing memory costs nobody an order that still stands.
  claim every name: Text, caller: Text { @blind(name).spares(before.blind(name), caller, ended_by) }
  claim every name: Text, caller: Text {
    if before.blind(name).is_held_by(caller) {
      @blind(name).orders.get(caller) == before.blind(name).orders.get(caller)
    }
  }

  names = @blinds.all_by(it => it.first_end).through(ended_by).limit(max_blinds).keys()
  for name in names {
    _ = @blinds.update(name, blind => blind.forget_ended(ended_by))
  }

  not names.is_empty()
}

// The rows that an `alarm *` writes, which are all that any write to this site can.
pub fn State.row_names(self, facade: Site) -> List<Text> {
  var names = Set.of(@blinds.all().keys())
  names.add(new_windows)
  for name, _ in facade.windows { names.add(name) }
  names.keys()
}
