// How times, posts and tasks are written on the page.
import ./tasks { Post, Task }

// Writes hundredths as seconds, such as "1.72".
pub fn seconds(hundredths: Int) -> Text {
  sign = if hundredths < 0 { "−" } else { "" }
  "{sign}{hundredths.abs() / 100}.{(hundredths.abs() % 100).zero_pad(2)}"
}

expect [172, 5, 0, -16, 1000].map(seconds) == ["1.72", "0.05", "0.00", "−0.16", "10.00"]

pub fn place(post: Post) -> Text {
  match post {
    :jack(jack) => jack.name
    :gun(wheel) | :tire(wheel) => wheel.label
  }
}

pub table verb(task: Task) -> Str {
  :lift(_)    => "lift"
  :loosen(_)  => "loosen"
  :swap(_)    => "swap"
  :tighten(_) => "tighten"
  :lower(_)   => "lower"
}
