// Tells the story of a fall in words.
import ./board { Board, column_of, row_of }
import ./condition { meter_per_second, ticks_per_second }
import ./fall { Fall }
import ./geometry { meter }
import ./hit { Hit }
import ./mountain { Mountain }
import ./snapshot { Snapshot }

// What happened on the way down, and then the bruises, the condition and the landing place.
pub fn story(mountain: Mountain, boards: [Board], traced: Fall) -> List<Text> {
  lines = timeline(boards, traced).map(event => event.line())
  lines + [
    "Bruises: {traced.bruises}. Condition: {traced.last.condition.name}. "
      + "Landing place: {landing_place(mountain, traced)}.",
    verdict(traced),
  ]
}

type Event { at: Snapshot, what: Text, bruises: Int = 0 }

fn Event.line(self) -> Text {
  place = "column {column_of(@at.position)}, row {row_of(@at.position)}"
  damage = if @bruises > 0 { ": {@bruises.with_noun("bruise", "bruises")}" } else { "" }
  "{seconds(@at.tick).pad_start(6)} s  {place.pad_end(17)}  {@what}{damage}"
}

fn seconds(tick: Int) -> Text {
  hundredths = tick * 100 / ticks_per_second
  "{hundredths / 100}.{(hundredths % 100).zero_pad(2)}"
}

// Within a tick, a new condition comes first, then the hits, and then a wedge.
fn timeline(boards: [Board], traced: Fall) -> List<Event> {
  // No bruise goes untold, or is told twice.
  claim result.sum(event => event.bruises) == traced.bruises

  events = condition_changes(traced) + notable_hits(boards, traced) + notable_wedges(traced)
  events.sorted_by(event => event.at.tick)
}

fn condition_changes(traced: Fall) -> List<Event> {
  claim result.sum(event => event.bruises) == 0

  var events = List<Event>()
  for run in traced.snapshots.chunks_by(snapshot => snapshot.condition) {
    verb = if run[0].tick == 0 { "slips from the picnic," } else { "is now" }
    events.push(Event { at: run[0], what: "{verb} {run[0].condition.name}" })
  }

  events
}

// A rolling orange touches the surface in every tick, so only the first touch of each board and the
// hits that bruise are told.
fn notable_hits(boards: [Board], traced: Fall) -> List<Event> {
  claim result.sum(event => event.bruises) == traced.hits.sum(hit => hit.bruises)

  var events = List<Event>(), touched = List<Board>()
  for hit in traced.hits {
    is_first_touch = hit.wall.surface is :board(plank) and not touched.has(plank)
    if is_first_touch or hit.bruises > 0 {
      events.push(Event { at: hit.before, what: describe(hit, boards), bruises: hit.bruises })
      if hit.wall.surface is :board(plank) { touched.push(plank) }
    }
  }

  events
}

fn describe(hit: Hit, boards: [Board]) -> Text {
  surface = if hit.wall.surface is :board(plank) {
    "board {(boards.find(plank) else panic("the fall was traced with these boards")) + 1}"
  } else {
    "the ground"
  }

  "hits {surface} at {hit.speed / meter_per_second} m/s"
}

// An orange that lies in a crack can be wedged again in every tick, so slow wedges aren't told.
fn notable_wedges(traced: Fall) -> List<Event> {
  claim result.sum(event => event.bruises) == traced.wedges.sum(wedge => wedge.bruises)

  traced.wedges.filter(wedge => wedge.speed >= meter_per_second).map(wedge => {
    what = "is wedged at {wedge.speed / meter_per_second} m/s"
    Event { at: wedge.before, what, bruises: wedge.bruises }
  })
}

fn landing_place(mountain: Mountain, traced: Fall) -> Text {
  position = traced.last.position
  column = board.Column.of(column_of(position)) else {
    return if position.x < 0 { "beyond the left edge" } else { "beyond the right edge" }
  }

  "column {column}, row {row_of(position)}, in the {mountain.zone_at(position.x).name}"
}

fn verdict(traced: Fall) -> Text {
  match traced.ending {
    :caught if traced.bruises == 0 => "The child catches a perfect orange. You win!"
    :caught => "The child catches the orange. You win! Can you do it without a bruise?"
    :squashed => "The orange is squashed. The child is still waiting."
    :stopped if traced.last.condition == :wet => "The orange is stuck. The child is still waiting."
    :stopped => "The orange has stopped. The child is still waiting."
    :left_the_mountain => "The orange is lost. The child is still waiting."
    :out_of_time => "The orange is still going after two minutes, and the child goes home."
  }
}

// The fall's own whole numbers, with a line for each tick.
pub fn ticks(traced: Fall) -> List<Text> {
  heading: List<Text> = [
    "There are {ticks_per_second} ticks in a second, and {meter} units in a meter (one column).",
    "{cells(["tick", "x", "y", "x speed", "y speed"])}  condition",
  ]

  heading + traced.snapshots.map(at => {
    numbers = [at.tick, at.position.x, at.position.y, at.velocity.x, at.velocity.y]
    "{cells(numbers.map(number => "{number}"))}  {at.condition.name}"
  })
}

fn cells(texts: [Text]) -> Text { texts.map(text => text.pad_start(9)).join("") }
