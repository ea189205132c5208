// A chart with a row for each mechanic. It's drawn as the stop goes on, and afterward it picks out
// the chain of waits that set the time, and any branches that its hold-ups were traced to.
import ./debrief { Cause, Debrief, Wait, target }
import ./shouts { shouts_of }
import ./spacing { gap, spread }
import ./stop { Attempt, Stop }
import ./tasks { Post, Task, all_posts }
import ./words { place, seconds, verb }

const width = 560.0
const label_width = 134.0
const rows_top = 30.0
const row_height = 24.0
const group_gap = 10.0
const rows_bottom = rows_top + 12.0 * row_height + 2.0 * group_gap
const bar_height = 16.0

// The shouts' numbers are above the rows, with room under them to lean across to their lines.
const chart_top = -14.0
const numbers_y = -2.0
const number_radius = 9.0

// The times that the chart covers.
data Scale { from: F64, to: F64 }

fn Scale.per_hundredth(self) -> F64 { (width - label_width) / (@to - @from) }
fn Scale.x(self, time: F64) -> F64 { label_width + (time - @from) * @per_hundredth() }

// Inside a group with this transform, x is a time in hundredths.
fn Scale.transform(self) -> Text { "translate({@x(0.0)} 0) scale({@per_hundredth()} 1)" }

fn scale_for(stop: Stop, shown_until: F64) -> Scale {
  first_shout = stop.attempts.values().map(attempt => attempt.called).min() else 0
  end = stop.leaving_time().map(time => min(F64(time), shown_until)) else shown_until
  Scale { from: F64(min(first_shout, -32) - 8), to: max(end, F64(target)) + 16.0 }
}

// The middle of a mechanic's row. The jacks, the guns and the tires are set a little apart.
fn row_y(post: Post) -> F64 {
  index = all_posts.find(post) else panic("every post is listed")
  rows_top + (F64(index) + 0.5) * row_height + F64(index / 4) * group_gap
}

// With no debrief, the chart shows only what has happened by `now`.
pub view Chart(stop: Stop, now: F64, debrief: read Debrief?) {
  live shown_until = debrief.map(it => F64(it.time)) else now
  live scale = scale_for(stop, @shown_until)

  <svg
    class="chart own-colors"
    class.has-chain={debrief is not none}
    viewBox="0 {chart_top} {width} {rows_bottom + 24.0 - chart_top}"
    role="img"
    aria-label="Who was reacting, working or fumbling, and when"
  >
    <Rows stop={stop}/>
    <Axis scale={@scale}/>
    <Shouts stop={stop} scale={@scale}/>
    <g transform={@scale.transform()}>
      for task, attempt in stop.attempts {
        <Bars task={task} attempt={attempt} until={@shown_until}/>
      }
      if debrief is some(it) {
        <Chain waits={it.waits}/>
        for index, wait in it.waits key index { <Branch debrief={it} wait={wait}/> }
      }
      if @scale.from <= now <= @scale.to {
        <line class="playhead" x1={now} x2={now} y1={rows_top - 4.0} y2={rows_bottom + 4.0}/>
      }
    </g>
    if debrief is some(it) { <ChainLabels waits={it.waits} scale={@scale}/> }
  </svg>
}

view Rows(stop: Stop) {
  for index, post in all_posts key index {
    y = row_y(post)
    <rect class="lane" x={label_width} y={y - 11.0} width={width - label_width} height="22"/>
    <text class="who" x="18" y={y}>{stop.crew.at(post).name}</text>
    <text class="where" x={label_width - 6.0} y={y}>{place(post)}</text>
  }
  for index, group in ["Jacks", "Guns", "Tires"] key index {
    middle = row_y(all_posts[4 * index]) + 1.5 * row_height
    <text class="group" transform="translate(5 {middle}) rotate(-90)">{group}</text>
  }
}

view Axis(scale: Scale) {
  live step = if scale.to > 700.0 { 200 } else if scale.to > 360.0 { 100 } else { 50 }

  for count in 0..=(scale.to - 12.0).to_int_clamped(0, 2000) / @step {
    x = scale.x(F64(count * @step))
    <g class="tick" class.is-target={count * @step == target}>
      <line x1={x} x2={x} y1={rows_top} y2={rows_bottom + 4.0}/>
      <text x={x} y={rows_bottom + 15.0}>{seconds(count * @step)}</text>
    </g>
  }
}

// Each line is at its shout's true time. Its number may have to stand aside, and is tied to its
// top.
view Shouts(stop: Stop, scale: Scale) {
  live shouts = shouts_of(stop)
  live wanted = @shouts.map(shout => scale.x(F64(shout.time)).round().to_int_clamped())
  live places = spread(@wanted, gap / 2, width.to_int_clamped() - gap / 2)

  for index, shout in @shouts {
    shift = @places[index] - @wanted[index]
    <g
      class="shout"
      class.is-early={shout.spare() < 0}
      transform="translate({scale.x(F64(shout.time))} 0)"
    >
      <line y1={rows_top - 2.0} y2={rows_bottom}/>
      <line class="tie" x1={shift} y1={numbers_y + number_radius} x2="0" y2={rows_top - 2.0}/>
      <circle cx={shift} cy={numbers_y} r={number_radius}/>
      <text x={shift} y={numbers_y}>{shout.number}</text>
    </g>
  }
}

view Bars(task: Task, attempt: Attempt, until: F64) {
  live y = row_y(task.post())

  <g class="attempt" data-task="{verb(task)} {place(task.post())}">
    <Bar
      class="reacting"
      from={attempt.called}
      to={attempt.arrived}
      until={until}
      y={@y}
      thickness={3.0}
    />
    <Bar
      class="fumble"
      from={attempt.arrived}
      to={attempt.started}
      until={until}
      y={@y}
      thickness={9.0}
    />
    <Bar
      class="work"
      from={attempt.started}
      to={attempt.done}
      until={until}
      y={@y}
      thickness={bar_height}
    />
  </g>
}

view Bar(from: Int, to: Int, until: F64, y: F64, thickness: F64, ...rect) {
  live length = min(F64(to), until) - F64(from)

  if @length > 0.0 {
    <rect x={from} width={@length} y={y - thickness / 2.0} height={thickness} .../>
  }
}

view Chain(waits: List<Wait>) {
  <g class="chain">
    for index, wait in waits key index {
      y = row_y(wait.link.task.post())
      for part, span in wait.spans() key part {
        <rect
          class="cause-{span.cause.name}"
          x={span.from}
          width={span.length}
          y={y - bar_height / 2.0}
          height={bar_height}
        />
      }
      if waits.get(index + 1) is some(next) {
        done = wait.link.attempt.done
        <line class="connector" x1={done} x2={done} y1={y} y2={row_y(next.link.task.post())}/>
      }
    }
  </g>
}

// A branch is hollow and dashed, where the chain is solid. It has the color of what it begins with.
view Branch(debrief: Debrief, wait: Wait) {
  live steps = debrief.branch(wait)

  if @steps.first() is some(first) {
    cause: Cause = if first.attempt.is_fumble() { :fumble } else { :late }
    (join_x, join_y) = (wait.join_time(), row_y(wait.link.task.post()))
    <g class="branch cause-{cause.name}">
      for index, step in @steps key index {
        y = row_y(step.task.post())
        next = @steps.get(index + 1)
        <rect
          x={step.attempt.free}
          width={step.attempt.done - step.attempt.free}
          y={y - bar_height / 2.0}
          height={bar_height}
        />
        <line
          x1={step.attempt.done}
          x2={next?.attempt.free else join_x}
          y1={y}
          y2={next.map(it => row_y(it.task.post())) else join_y}
        />
      }
      <line class="join" x1={join_x} x2={join_x} y1={join_y} y2={join_y}/>
    </g>
  }
}

// Names the work on the chain, wherever there's room.
view ChainLabels(waits: List<Wait>, scale: Scale) {
  for index, wait in waits key index {
    (task, attempt) = (wait.link.task, wait.link.attempt)
    if F64(task.duration()) * scale.per_hundredth() > 6.2 * F64(verb(task).size) {
      <text
        class="verb"
        x={scale.x(F64(attempt.started + attempt.done) / 2.0)}
        y={row_y(task.post())}
      >
        {verb(task)}
      </text>
    }
  }
}
