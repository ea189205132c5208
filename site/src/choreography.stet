// Where everything is in the picture at any moment. The box is seen from above with its center at
// the origin, and the car points to the right, so its left side is at the top.
import math { pi }
import ./stages { current_task, stage, work_done }
import ./stop { Stop }
import ./tasks { Jack, Post, Task, Wheel }

pub data Point { x: F64 = 0.0, y: F64 = 0.0 }
pub Point is vector

fn at(x: F64, y: F64) -> Point { Point { x, y } }

fn blend(from: Point, to: Point, part: F64) -> Point { from + (to - from) * part.clamp(0.0, 1.0) }

fn step_toward(from: Point, to: Point, distance: F64) -> Point {
  blend(from, to, distance / (to.x - from.x).hypot(to.y - from.y))
}

pub fn hub(wheel: Wheel) -> Point {
  (end, side) = wheel.jacks()
  at(if end == :front { 135.0 } else { -150.0 }, if side == :left { -74.0 } else { 74.0 })
}

// A point by a wheel, measured toward the nearer end of the car and away from its side.
fn by(wheel: Wheel, along: F64, out: F64) -> Point {
  center = hub(wheel)
  center + at(along * center.x.sign(), out * center.y.sign())
}

// The part of the car that a mechanic works on, where they stand to do it, and where they wait.
pub data Station { target: Point, work: Point, home: Point }

pub fn station(post: Post) -> Station {
  (target, work, home) = match post {
    :jack(:front) => (at(238.0, 0.0), at(292.0, 0.0), at(365.0, 0.0))
    :jack(:rear) => (at(-228.0, 0.0), at(-282.0, 0.0), at(-365.0, 135.0))
    :jack(:left) => (at(-8.0, -58.0), at(-8.0, -108.0), at(-8.0, -185.0))
    :jack(:right) => (at(-8.0, 58.0), at(-8.0, 108.0), at(-8.0, 185.0))
    :gun(wheel) => (hub(wheel), by(wheel, 0.0, 62.0), by(wheel, 0.0, 122.0))
    :tire(wheel) => (hub(wheel), by(wheel, 62.0, 62.0), by(wheel, 112.0, 112.0))
  }

  Station { target, work, home }
}

// Where a mechanic stands before a task and after it. A jack keeps hold while the car is up, and
// the front one has to get out of its way at the end.
fn spots(task: Task) -> (Point, Point) {
  place = station(task.post())
  holding = place.work + (place.work - place.target) * 0.45
  match task {
    :lift(_) => (place.home, holding)
    :lower(:front) => (holding, at(365.0, -135.0))
    :lower(_) => (holding, place.home)
    else => (place.home, place.home)
  }
}

pub fn position(stop: Stop, post: Post, now: F64) -> Point {
  task = current_task(stop, post, now)
  (before, after) = spots(task)
  work = station(post).work
  match stage(stop, task, now) {
    :waiting | :poised => before
    :reacting(part) => blend(before, work, part * part)
    :fumbling(part) => blend(work, before, 0.8 * (pi * part.sqrt()).sin())
    :working(_) => work
    :finished(ago) => blend(work, after, ago / 12.0)
  }
}

// The angle in degrees at which a mechanic faces their work, with a wobble if they've fumbled.
pub fn heading(stop: Stop, post: Post, now: F64) -> F64 {
  way = station(post).target - position(stop, post, now)
  wobble = match stage(stop, current_task(stop, post, now), now) {
    :fumbling(part) => 40.0 * (1.0 - part) * (5.0 * pi * part).sin()
    else => 0.0
  }

  way.y.atan2(way.x).to_degrees() + wobble
}

// How far the car is past its marks. It brakes to a halt at time 0.
pub fn car_offset(stop: Stop, now: F64) -> F64 {
  // Once it has stopped, it's never drawn moving until a time by which all the work was done.
  claim if now >= 0.0 and result != 0.0 {
    stop.leaving_time() is some(time)
      and F64(time) < now
      and every task: Task { stop.is_done(task, time) }
  }

  // And it does go, within a hundredth of when it may.
  claim if stop.leaving_time() is some(time) and F64(time) + 1.0 <= now <= 2000.0 { result > 0.0 }

  if now < 0.0 { return -0.19 * now * now }
  gone = max(0.0, now - F64(stop.leaving_time() else return 0.0))
  0.45 * gone * gone
}

// How far off the ground the car is, from 0 to 1.
pub fn car_height(stop: Stop, now: F64) -> F64 {
  Jack.all.sum(jack => work_done(stop, :lift(jack), now) - work_done(stop, :lower(jack), now)) / 4.0
}

// The worn tire comes in with the car, and is pulled off and put aside in the swap's first half.
pub fn old_tire(stop: Stop, wheel: Wheel, now: F64) -> Point {
  part = work_done(stop, :swap(wheel), now)
  if part == 0.0 { return hub(wheel) + at(car_offset(stop, now), 0.0) }
  pulled = blend(hub(wheel), by(wheel, 0.0, 48.0), part / 0.25)
  blend(pulled, by(wheel, -72.0, 66.0), (part - 0.25) / 0.25)
}

// The fresh tire is carried until the second half, and then leaves with the car.
pub fn new_tire(stop: Stop, wheel: Wheel, now: F64) -> Point {
  part = work_done(stop, :swap(wheel), now)
  if part == 1.0 { return hub(wheel) + at(car_offset(stop, now), 0.0) }
  carried = step_toward(position(stop, :tire(wheel), now), hub(wheel), 36.0)
  offered = blend(carried, by(wheel, 0.0, 46.0), (part - 0.4) / 0.3)
  blend(offered, hub(wheel), (part - 0.7) / 0.3)
}

// The fresh tire is held across the chest, and turned square as it's offered up.
pub fn new_tire_angle(stop: Stop, wheel: Wheel, now: F64) -> F64 {
  turned = ((work_done(stop, :swap(wheel), now) - 0.4) / 0.3).clamp(0.0, 1.0)
  -45.0 * (hub(wheel).x * hub(wheel).y).sign() * (1.0 - turned)
}
