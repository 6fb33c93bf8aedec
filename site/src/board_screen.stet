// The public board, which is the first screen for everyone.
import messages
import extra/data_table
import ../../src/board { LaneTally }
import ../../src/problems { Backlog }
import ./layout { Layout }
import ./promise_view { PromiseView }
import ./story
import ./tally_views { Bar, Figures, Legend }

table Say            | text: Literal? {
  headline           | `What the sewer project promised, and what it did`
  lede               | `The project sets the dates. Only the people who live in a lane can say that a promise was kept.`
  by_lane            | `Lane by lane`
  lane               | `Lane`
  kept               | `Kept`
  moved              | `Moved`
  overdue            | `Overdue`
  waiting            | `Waiting for a date`
  waiting_column     | `Waiting`
  longest(days: Int) | `longest: {days, plural, one {# day} other {# days}}`
  none_yet           | `No promises yet`
  no_lanes           | `No lanes have been added yet.`
  longest_overdue    | `Longest overdue`
  how_title          | `How promises are counted`
  how_kept           | `It's kept once two different residents of the lane confirm it, and nobody disputes it. Staff can never confirm one.`
  how_moved          | `Moving a date takes a reason, and the old date stays on show for good.`
  how_overdue        | `It's late from the first date promised, however often that's moved. Reporting it done isn't enough to clear it.`
  how_waiting        | `A problem waits from the day it's reported until the project promises a date, whatever it replies. Only the lane's residents can close one that needs no date. Each lane's page counts those that were closed or removed.`
}

Say is translated

view BoardScreen() at "/" in Layout {
  live overview = await Server.board.overview()

  <div class="hero">
    <hgroup><h1>{say(:headline)}</h1><p>{say(:lede)}</p></hgroup>
    <img src="/hillside.svg" alt="" width="420" height="250"/>
  </div>
  <Figures tally={@overview.total} backlog={@overview.backlog}/>
  <section>
    <header><h2>{say(:by_lane)}</h2><Legend tally={@overview.total}/></header>
    <LaneTable lanes={@overview.lanes}/>
  </section>
  if not @overview.most_overdue.is_empty() {
    <section>
      <h2>{say(:longest_overdue)}</h2>
      <div class="promise-grid">
        for record in @overview.most_overdue key record.version.id {
          <PromiseView record={record} what={story.public_what(record)}>
            <a href="/lanes/{record.lane.id}">{record.lane.name}</a>
          </PromiseView>
        }
      </div>
    </section>
  }
  <section>
    <h2>{say(:how_title)}</h2>
    <dl class="columns explanation">
      <div class="kept"><dt>{say(:kept)}</dt><dd>{say(:how_kept)}</dd></div>
      <div class="moved"><dt>{say(:moved)}</dt><dd>{say(:how_moved)}</dd></div>
      <div class="overdue"><dt>{say(:overdue)}</dt><dd>{say(:how_overdue)}</dd></div>
      <div class="waiting"><dt>{say(:waiting)}</dt><dd>{say(:how_waiting)}</dd></div>
    </dl>
  </section>
}

view LaneTable(lanes: List<LaneTally>) {
  live columns = [
    data_table.column("sort_name", say(:lane), cell_class: "wrap"),
    data_table.column("tally.kept", say(:kept)),
    data_table.column("tally.moved", say(:moved)),
    data_table.column("tally.overdue", say(:overdue)),
    data_table.column("backlog.count", say(:waiting_column)),
  ]

  // Ties go to the lane with more waiting. A second `default_sort` would number the headers, and
  // "Waiting 2" reads as a count.
  live table = data_table.table(
    lanes.sorted_by(lane => -lane.backlog.count),
    lane => lane.id,
    @columns,
    default_sort: "-tally.overdue",
    is_paged: false,
  )

  <data_table.Table
    table={@table}
    label={say(:by_lane)}
    empty={say(:no_lanes)}
    cards={false}
    class="lane-table"
  >
    view cell(lane, field) {
      match field {
        "sort_name" => <LaneCell lane={lane}/>
        "tally.overdue" if lane.tally.overdue > 0 => <strong class="danger">
          "{lane.tally.overdue}"
        </strong>
        "backlog.count" => <BacklogCell backlog={lane.backlog}/>
        else => "{@table.cell_text(lane, field)}"
      }
    }
  </data_table.Table>
}

view LaneCell(lane: LaneTally) {
  <div class="lane-cell">
    <a class="row-link" href="/lanes/{lane.id}">{lane.name}</a>
    if lane.tally.promised > 0 {
      <Bar tally={lane.tally}/>
    } else {
      <small class="muted">{say(:none_yet)}</small>
    }
  </div>
}

view BacklogCell(backlog: Backlog) {
  if backlog.longest is some(days) {
    <div class="backlog">
      <strong>"{backlog.count}"</strong>" "<small>{say(:longest(days))}</small>
    </div>
  } else {
    "{backlog.count}"
  }
}
