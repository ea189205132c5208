// Keeps the logbook in the browser, and tells of new stars and best times.
import storage
import widgets/toasts
import ./crew { Team }
import ./logbook { Logbook, Outcome }

live saved = storage.slot("two-second-stop.logbook", Logbook {})
pub live logbook = @saved.value

pub fn log(team: Team, outcome: Outcome) {
  before = @logbook.record(team)
  @saved.change(it => it.add(team, outcome))
  :called(score) = outcome else return

  // The news goes in one toast, since a stack of them would cover the replay.
  new_stars = @logbook.record(team).stars().filter(star => not before.has(star))
  var news = new_stars.map(star => "★ {star.label}.")
  if before.best is some(best) and score.time < best { news.push("Your best yet!") }
  if not news.is_empty() { toasts.show(news.join(" "), kind: :success) }
}

// widgets/toasts has no call for this, so each toast's own × is pressed.
pub fn dismiss_news() {
  buttons = ".toast button"
  for index in reverse 0..Window.find(buttons, "").size { Window.click_match(buttons, index) }
}
