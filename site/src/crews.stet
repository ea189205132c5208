// The list of crews to choose from, and the card about the one that's in the box.
import icons { Icon }
import ./crew { Mechanic, Team }
import ./game
import ./logbook { Record, Star }
import ./records
import ./words { seconds }

pub view CrewPicker() {
  <nav class="crews" aria-label="Crews">
    for team in Team.all {
      <CrewButton team={team} record={records.logbook.record(team)}/>
    }
  </nav>
}

view CrewButton(team: Team, record: Record) {
  <button
    class="plain team-{team.name}"
    aria-pressed={team == game.team}
    on.click={game.choose(team)}
  >
    <span class="crew-name">{team.title}</span>
    <span class="standing">
      <span class="stars" role="img" aria-label="{record.stars().size} of 3 stars">
        for star in Star.all { <StarIcon is_won={record.has(star)}/> }
      </span>
      <span class="best">
        if record.best is some(best) { {seconds(best)} } else { "new" }
      </span>
    </span>
  </button>
}

view StarIcon(is_won: Bool) {
  <span class="star" class.is-won={is_won}><Icon name={icons.star}/></span>
}

pub view CrewCard() {
  live crew = game.team.crew()

  <section class="crew-card panel" aria-label="The crew">
    <div>
      <h2>{game.team.title}</h2>
      <p class="muted">{game.team.character}</p>
    </div>
    if game.record.knows_crew() {
      <h3>"Seconds to react"</h3>
      <div class="notebook">
        <Delays title="Jacks" mechanics={@crew.jacks}/>
        <Delays title="Guns" mechanics={@crew.guns}/>
        <Delays title="Tires" mechanics={@crew.tires}/>
      </div>
    } else {
      <p class="unmet">
        "You haven't timed this crew yet. Finish one stop, and you'll know how long each of them takes to react."
      </p>
    }
    <ul class="goals">
      for star in Star.all {
        <li class.is-won={game.record.has(star)}>
          <StarIcon is_won={game.record.has(star)}/>
          {star.label}
          if game.record.has(star) { <span class="sr-only">" (won)"</span> }
        </li>
      }
    </ul>
  </section>
}

view Delays(title: Str, mechanics: [Mechanic]) {
  <div>
    <h4>{title}</h4>
    <ul>
      for mechanic in mechanics key mechanic.name {
        <li>
          "{mechanic.name} "
          <b>{seconds(mechanic.delay)}</b>
          <i style.width="{mechanic.delay * 100 / 40}%"></i>
        </li>
      }
    </ul>
  </div>
}
