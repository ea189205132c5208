// The twenty tasks of a pit stop, who does each one, and what it has to wait for.
//
// Every time in the rules is a whole number of hundredths of a second, so the figures on the page
// add up exactly.

pub table Wheel | label: Str {
  front_left    | "front left"
  front_right   | "front right"
  rear_left     | "rear left"
  rear_right    | "rear right"
}

pub type Jack = front | rear | left | right

pub type Task = lift(Jack) | loosen(Wheel) | swap(Wheel) | tighten(Wheel) | lower(Jack)

// A post is one of the twelve places in a crew.
pub type Post = jack(Jack) | gun(Wheel) | tire(Wheel)

// Each task comes after all those that it needs.
pub const all_tasks: List<Task> = Jack.all.map(jack => Task.lift(jack))
  + Wheel.all.map(wheel => Task.loosen(wheel))
  + Wheel.all.map(wheel => Task.swap(wheel))
  + Wheel.all.map(wheel => Task.tighten(wheel))
  + Jack.all.map(jack => Task.lower(jack))

pub const all_posts: List<Post> = Jack.all.map(jack => Post.jack(jack))
  + Wheel.all.map(wheel => Post.gun(wheel))
  + Wheel.all.map(wheel => Post.tire(wheel))

// A wheel is off the ground once the jacks at its end and on its side are both up.
pub table Wheel.jacks(self) -> (Jack, Jack) {
  :front_left  => (:front, :left)
  :front_right => (:front, :right)
  :rear_left   => (:rear, :left)
  :rear_right  => (:rear, :right)
}

table Jack.wheels(self) -> (Wheel, Wheel) {
  :front => (:front_left, :front_right)
  :rear  => (:rear_left, :rear_right)
  :left  => (:front_left, :rear_left)
  :right => (:front_right, :rear_right)
}

// The order of the work, for claims. It's written out afresh, so that it shares no slip with
// `needs` or the two tables above.
pub spec fn is_just_ahead(earlier: Task, later: Task) -> Bool {
  match (earlier, later) {
    (:lift(jack), :loosen(wheel)) | (:tighten(wheel), :lower(jack)) => holds_up(jack, wheel)
    (:loosen(one), :swap(other)) | (:swap(one), :tighten(other)) => one == other
    else => false
  }
}

pub spec fn holds_up(jack: Jack, wheel: Wheel) -> Bool {
  match jack {
    :front => wheel is :front_left | :front_right
    :rear => wheel is :rear_left | :rear_right
    :left => wheel is :front_left | :rear_left
    :right => wheel is :front_right | :rear_right
  }
}

// The tasks that have to be done before this one can start. A lift waits only for the car.
pub fn Task.needs(self) -> List<Task> {
  claim every task: Task { result.has(task) == is_just_ahead(task, self) }

  match self {
    :lift(_) => []
    :loosen(wheel) => [:lift(wheel.jacks().0), :lift(wheel.jacks().1)]
    :swap(wheel) => [:loosen(wheel)]
    :tighten(wheel) => [:swap(wheel)]
    :lower(jack) => [:tighten(jack.wheels().0), :tighten(jack.wheels().1)]
  }
}

// A jack that holds a wheel up stays up until that wheel is tight.
claim every wheel: Wheel {
  every jack: Jack {
    Task.loosen(wheel).needs().has(:lift(jack)) == Task.lower(jack).needs().has(:tighten(wheel))
  }
}

pub fn Task.post(self) -> Post {
  match self {
    :lift(jack) | :lower(jack) => :jack(jack)
    :loosen(wheel) | :tighten(wheel) => :gun(wheel)
    :swap(wheel) => :tire(wheel)
  }
}

// How long the work takes, which is the same for every crew.
pub table Task.duration(self) -> Int {
  :lift(_)    => 20
  :loosen(_)  => 30
  :swap(_)    => 55
  :tighten(_) => 35
  :lower(_)   => 20
}
