// The lemmas behind board.stet's claims.
part of board

spec fn is_shown_as(record: Record, figure: Figure) -> Bool {
  match figure {
    :promised => true
    :kept => record.stage is :kept
    :kept_late => record.stage is :kept and record.days_late > 0
    :moved => not record.moves.is_empty()
    :overdue => record.is_overdue
    :not_due => record.stage is not :kept and not record.is_overdue
  }
}

// Whether counting these records gives the same figures as counting those saved promises.
spec fn agree(shown: [Record], db: State, rows: [(Text, Promise)], today: Date) -> Bool {
  every figure: Figure {
    shown.count(record => is_shown_as(record, figure))
      == rows.count(row => counts_as(db, row.0, figure, today))
  }
}

proof fn true_record_counts(record: Record, db: State, figure: Figure, today: Date) {
  require record.is_true(db, today)
  claim is_shown_as(record, figure) == counts_as(db, record.version.id, figure, today)
}

proof fn true_records_agree(shown: [Record], db: State, rows: [(Text, Promise)], today: Date) {
  require shown.map(record => record.version.id) == rows.map(row => row.0)
  require every record in shown { record.is_true(db, today) }
  claim agree(shown, db, rows, today)

  if shown.size > 0 {
    last = shown.size - 1
    true_records_agree(shown[..last], db, rows[..last], today)
    prove every figure: Figure {
      is_shown_as(shown[last], figure) == counts_as(db, rows[last].0, figure, today)
    } by {
      true_record_counts(shown[last], db, figure, today)
    }
  }
}

spec fn in_lanes(rows: [(Text, Promise)], some_lanes: [Lane]) -> List<(Text, Promise)> {
  rows.filter(row => some_lanes.any(lane => lane.id == row.1.lane_id))
}

proof fn lanes_add_up(
  by_lane: [List<Record>],
  db: State,
  all_lanes: [Lane],
  done: Int,
  today: Date,
) {
  require 0 <= done <= all_lanes.size and by_lane.size == all_lanes.size
  require all_lanes.all_distinct(lane => lane.id)
  require every i in 0..all_lanes.size {
    agree(by_lane[i], db, records.promised_to(db, all_lanes[i].id), today)
  }

  claim agree(
    by_lane[..done].flat_map(it => it),
    db,
    in_lanes(db.promises.entries(), all_lanes[..done]),
    today,
  )

  if done > 0 {
    last = done - 1
    lanes_add_up(by_lane, db, all_lanes, last, today)
    one_more_lane(by_lane[..last].flat_map(it => it), by_lane[last], db, all_lanes, last, today)
  }
}

proof fn one_more_lane(
  earlier: [Record],
  added: [Record],
  db: State,
  all_lanes: [Lane],
  done: Int,
  today: Date,
) {
  require 0 <= done < all_lanes.size and all_lanes.all_distinct(lane => lane.id)
  require agree(earlier, db, in_lanes(db.promises.entries(), all_lanes[..done]), today)
  require agree(added, db, records.promised_to(db, all_lanes[done].id), today)
  claim agree(earlier + added, db, in_lanes(db.promises.entries(), all_lanes[..done + 1]), today)

  prove every figure: Figure {
    in_lanes(db.promises.entries(), all_lanes[..done + 1])
        .count(row => counts_as(db, row.0, figure, today))
      == in_lanes(db.promises.entries(), all_lanes[..done])
          .count(row => counts_as(db, row.0, figure, today))
        + records.promised_to(db, all_lanes[done].id)
          .count(row => counts_as(db, row.0, figure, today))
  } by {
    lanes_dont_overlap(
      db.promises.entries(),
      all_lanes,
      done,
      row => counts_as(db, row.0, figure, today),
    )
  }
}

proof fn lanes_dont_overlap(
  rows: [(Text, Promise)],
  all_lanes: [Lane],
  done: Int,
  test: fn((Text, Promise)) -> Bool,
) {
  require 0 <= done < all_lanes.size and all_lanes.all_distinct(lane => lane.id)
  claim in_lanes(rows, all_lanes[..done + 1]).count(test)
    == in_lanes(rows, all_lanes[..done]).count(test)
      + rows.filter(row => row.1.lane_id == all_lanes[done].id).count(test)
}

proof fn no_lane_is_left_out(db: State, all_lanes: [Lane]) {
  require every id: Text { all_lanes.any(lane => lane.id == id) == db.lanes.has(id) }
  claim if every (_, promise) in db.promises.entries() { db.lanes.has(promise.lane_id) } {
    identical(in_lanes(db.promises.entries(), all_lanes), db.promises.entries())
  }
}
