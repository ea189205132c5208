// Draws a stop as it stands at one moment.
import ./choreography { Point, station }
import ./drawings
import ./stages { Stage, current_task, stage }
import ./stop { Stop }
import ./tasks { Post, Wheel, all_posts }
import ./words { seconds }

// How long a shout takes to spread across the box.
const ripple_time = 7.0

fn move_to(point: Point) -> Text { "translate({point.x.to_fixed(1)} {point.y.to_fixed(1)})" }

// What the picture gives away about how long each mechanic takes to react.
pub type Hints = secret | delays | delays_and_rings

pub view Scene(stop: Stop, now: F64, hints: Hints) {
  <svg class="scene" viewBox="-450 -290 900 580" role="img" aria-label="The pit box, from above">
    <drawings.Ground/>
    for index, post in all_posts key index { <Mechanic stop={stop} post={post} now={now}/> }
    <Car stop={stop} now={now}/>
    for wheel in Wheel.all { <Tires stop={stop} wheel={wheel} now={now}/> }
    for index, post in all_posts key index {
      <Signals stop={stop} post={post} now={now} hints={hints}/>
    }
    if stages.since_shout(stop, now) is some(ago) and ago < ripple_time {
      <Ripple part={ago / ripple_time}/>
    }
  </svg>
}

view Car(stop: Stop, now: F64) {
  live height = choreography.car_height(stop, now)

  <g class="car" transform={move_to(Point { x: choreography.car_offset(stop, now) })}>
    <g class="shadow" transform={move_to(Point { x: 3.0, y: 4.0 } * (1.0 + 2.5 * @height))}>
      <drawings.CarShadow/>
    </g>
    <g transform="scale({1.0 + 0.03 * @height})"><drawings.Car/></g>
  </g>
}

view Tires(stop: Stop, wheel: Wheel, now: F64) {
  <g class="worn" transform={move_to(choreography.old_tire(stop, wheel, now))}><drawings.Tire/></g>
  <g class="fresh" transform={move_to(choreography.new_tire(stop, wheel, now))}>
    <g transform="rotate({choreography.new_tire_angle(stop, wheel, now)})"><drawings.Tire/></g>
  </g>
}

table stage_name(stage: Stage) -> Literal {
  :waiting     => "waiting"
  :poised      => "poised"
  :reacting(_) => "reacting"
  :fumbling(_) => "fumbling"
  :working(_)  => "working"
  :finished(_) => "finished"
}

view Mechanic(stop: Stop, post: Post, now: F64) {
  <g
    class="mechanic"
    data-stage={stage_name(stage(stop, current_task(stop, post, now), now))}
    transform={move_to(choreography.position(stop, post, now))}
  >
    <circle class="glow" r="33"/>
    <g transform="rotate({choreography.heading(stop, post, now).to_fixed(1)})">
      <drawings.Figure post={post}/>
    </g>
  </g>
}

// What's drawn over the car for one mechanic: their name, and how their work is going.
view Signals(stop: Stop, post: Post, now: F64, hints: Hints) {
  live task = current_task(stop, post, now)
  live doing = stage(stop, @task, now)
  live position = choreography.position(stop, post, now)

  <g class="tag" data-stage={stage_name(@doing)} transform={move_to(tag_position(post, @position))}>
    <text class="name">{stop.crew.at(post).name}</text>
    if hints != :secret {
      <text class="delay" dy="1.15em">{seconds(stop.crew.at(post).delay)}</text>
    }
  </g>
  if @doing == :poised and hints == :delays_and_rings {
    <g transform={move_to(@position)}>
      <TimingRing until_safe={stages.until_safe(stop, @task, now)}/>
    </g>
  }
  if @doing is :working(part) {
    <g transform={move_to(station(post).target)}>
      if post is :gun(_) { <Sparks now={now}/> }
      <Dial part={part}/>
    </g>
  }
  if @doing is :fumbling(part) {
    <g transform={move_to(@position)}><Fumble part={part}/></g>
  }
}

// The names along the sides stay in a row, and those at the ends follow their owners.
fn tag_position(post: Post, mechanic: Point) -> Point {
  home = station(post).home
  match post {
    :jack(:front | :rear) => Point { x: 378.0 * home.x.sign(), y: mechanic.y + 58.0 }
    else => Point { x: home.x, y: if home.y < 0.0 { -260.0 } else { 254.0 } }
  }
}

// A ring closes in on a poised mechanic, and turns green once a shout wouldn't make them fumble.
view TimingRing(until_safe: F64) {
  <circle
    class="timing-ring"
    class.is-safe={until_safe == 0.0}
    r={33.0 + 2.5 * min(until_safe, 16.0)}
  />
}

// A dial fills as the work goes on, and the wheel is free when it's full.
view Dial(part: F64) {
  <circle class="dial" r="17"/>
  <circle
    class="dial-fill"
    r="12"
    pathLength="1"
    stroke-dasharray="{part.to_fixed(3)} 1"
    transform="rotate(-90)"
  />
}

view Sparks(now: F64) {
  for spark in 0..7 {
    age = (now / 6.0 + F64(spark) * 0.37).floor_mod(1.0)
    <path
      class="spark"
      d="M {18.0 + 26.0 * age} 0 h 9"
      opacity={1.0 - age}
      transform="rotate({spark * 51 + 12})"
    />
  }
}

view Fumble(part: F64) {
  <path
    class="nut"
    d="M 8 0 L 4 7 H -4 L -8 0 L -4 -7 H 4 Z"
    transform="translate({70.0 * part} {-90.0 * part * (1.0 - part)}) rotate({700.0 * part})"
  />
  <text class="fumble-word" y="-26">"Fumble!"</text>
}

view Ripple(part: F64) {
  <g class="ripple" opacity={1.0 - part}>
    <circle r={60.0 + 380.0 * part.sqrt()}/>
    <text y="24" transform="scale({1.0 + 0.4 * part})">"GO!"</text>
  </g>
}
