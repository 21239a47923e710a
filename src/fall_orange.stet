// The orange partway through a fall, and what one tick does to it.
part of fall

// The speed gained in each tick, for 10 meters a second in each second.
const gravity = 10 * meter_per_second / ticks_per_second
const slip = Vector { x: 2 * meter_per_second, y: 0 }

// An orange in a crack could bounce without end in one tick, so after this many hits it's wedged,
// and loses all its speed. If it kept that speed, gravity would add to it while it lay still.
const max_hits_per_tick = 8

type Orange {
  trail: Trail,
  velocity: Vector,
  peel: Peel,
  rest: Rest,
  tick: Int = 0,
  bruises: Int = 0,
  hits: List<Hit> = [],
  wedges: List<Wedge> = [],
}
  claim @bruises == @hits.sum(touch => touch.bruises) + @wedges.sum(wedge => wedge.bruises)
  claim every touch in @hits { touch.before.path_index < @trail.path.size }

fn Orange.new(mountain: Mountain, boards: [Board]) -> Orange {
  start = mountain.start()
  Orange {
    trail: Trail.new(walls_of(boards, mountain.slopes()), start),
    velocity: slip,
    peel: Peel { condition: mountain.zone_at(start.x).condition },
    rest: Rest.new(start),
  }
}

fn Orange.snapshot(self) -> Snapshot {
  Snapshot {
    tick: @tick,
    position: @trail.position(),
    velocity: @velocity,
    condition: @peel.condition,
    ticks_away: @peel.ticks_away,
    path_index: @trail.path.size - 1,
    hit_count: @hits.size,
    wedge_count: @wedges.size,
  }
}

// An ending that can come in the middle of a tick.
fn Orange.sudden_ending(self, mountain: Mountain) -> Ending? {
  if @bruises > max_bruises { return :squashed }
  if mountain.comes_in_reach(@trail.last_move()) { return :caught }
  if not (0 <= @trail.position().x < columns * column_width) { return :left_the_mountain }
  none
}

fn Orange.ending(self, mountain: Mountain) -> Ending? {
  if @sudden_ending(mountain) is some(ending) { return ending }
  if @rest.has_stopped() { return :stopped }
  if @tick >= max_ticks { return :out_of_time }
  none
}

fn Orange.pass_tick(edit self, mountain: Mountain) {
  claim @tick == old @tick + 1 and follows_zone((old self).snapshot(), @snapshot(), mountain)
  claim @has_flown_a_tick_from(old self, mountain.child_feet())
  claim @rest
    == (old @rest).after_tick_at(@trail.position(), @peel.condition == old @peel.condition)

  @tick += 1
  earlier_condition = @peel.condition
  @peel = @peel.after_tick_in(mountain.zone_at(@trail.position().x))
  @fly(mountain)
  @rest = @rest.after_tick_at(@trail.position(), @peel.condition == earlier_condition)
}

// Applies one tick's gravity, and moves the orange for that tick, bouncing off whatever it hits.
fn Orange.fly(edit self, mountain: Mountain) {
  claim @tick == old @tick and @peel == old @peel and @rest == old @rest
  claim @has_flown_a_tick_from(old self, mountain.child_feet())

  spec start = @snapshot()
  @velocity.y -= gravity
  earlier_hits = @hits.size
  var time_left = whole, step = @velocity
  for count in 0..max_hits_per_tick {
    // The next step is what's left of this tick, and leads away from any wall that was just hit.
    invariant 0 <= time_left <= whole and @hits.size == start.hit_count + count
    invariant is_part_of_step(Vector { x: 0, y: 0 }, step, @velocity)
    invariant if count == 0 {
      step == @velocity and @trail.path == old @trail.path
    } else {
      latest = @hits[@hits.size - 1]
      @trail.position() == latest.before.position
        and keeps_its_side(latest.wall.line, latest.before.position, step)
    }

    // One wall alone can't wedge the orange.
    invariant every i in start.hit_count + 1..@hits.size { can_follow(@hits[i - 1], @hits[i]) }

    // Only gravity and hits change the speed.
    invariant flies_on(start, @hits, @hits.size, @snapshot())
    invariant every i in start.hit_count..@hits.size {
      at = @hits[i].before
      at.tick == @tick and at.condition == @peel.condition and flies_on(start, @hits, i, at)
    }

    // It doesn't fly on once it has touched the child's reach.
    invariant if not is_reached_by(start.path_index, old @trail.path, mountain.child_feet()) {
      not is_reached_by(@trail.path.size - 1, @trail.path, mountain.child_feet())
    }

    contact = @trail.advance(step) else break
    @bounce_off(contact.wall)
    time_left -= time_left * contact.part / whole
    step = @hits[@hits.size - 1].onward(time_left, whole)
    if @sudden_ending(mountain) is not none { break }
  }

  if @hits.size - earlier_hits == max_hits_per_tick { @get_wedged(mountain) }
}

// The wedge doesn't count if the last hit has already ended the fall.
fn Orange.get_wedged(edit self, mountain: Mountain) {
  if @sudden_ending(mountain) is none {
    wedge = Wedge.new(@snapshot())
    @wedges.push(wedge)
    @bruises += wedge.bruises
  }

  @velocity = Vector { x: 0, y: 0 }
}

fn Orange.bounce_off(edit self, wall: Wall) {
  proved require if wall.surface is :ground { exact_side(wall.line, @trail.position()) > 0 }

  touch = Hit.new(@snapshot(), wall)
  @hits.push(touch)
  @bruises += touch.bruises
  @velocity = touch.after
}
