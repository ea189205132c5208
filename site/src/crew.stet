// The crews that the player can call, and how long each mechanic takes to react.
import ./tasks { Post }

pub type Delay = Int where 1 <= it <= 50

pub data Mechanic { name: Text, delay: Delay }

// Each group is in the order of `Jack.all` or `Wheel.all`.
pub data Crew { jacks: [Mechanic; 4], guns: [Mechanic; 4], tires: [Mechanic; 4] }

pub fn Crew.at(self, post: Post) -> read Mechanic {
  match post {
    :jack(jack) => @jacks[Int(jack)]
    :gun(wheel) => @guns[Int(wheel)]
    :tire(wheel) => @tires[Int(wheel)]
  }
}

// The teams go from the easiest to the hardest.
pub table Team | title: Str     | character: Str {
  metronome    | "Metronome"    | "Twelve people with one pulse. Find the beat and keep it."
  hare         | "Hare & Hound" | "The guns are lightning, and everyone else needs plenty of warning."
  espresso     | "Espresso"     | "Eleven of them have had their coffee."
  crosswind    | "Crosswind"    | "Five shouts won't do it. Catch some of the guns before the rest are poised."
  scratch      | "Scratch"      | "They met this morning. Shout often, and pick your gaps."
}

pub fn Team.crew(self) -> Crew {
  match self {
    :metronome => Crew {
      jacks: [hire("Ada", 17), hire("Bruno", 19), hire("Chen", 16), hire("Dara", 18)],
      guns: [hire("Emil", 14), hire("Farah", 16), hire("Gus", 15), hire("Hana", 13)],
      tires: [hire("Ivo", 21), hire("Jun", 19), hire("Kofi", 22), hire("Lena", 20)],
    }
    :hare => Crew {
      jacks: [hire("Mabel", 31), hire("Ned", 28), hire("Otis", 32), hire("Pearl", 29)],
      guns: [hire("Quinn", 7), hire("Rio", 10), hire("Suki", 6), hire("Taj", 9)],
      tires: [hire("Una", 24), hire("Vic", 28), hire("Wren", 22), hire("Yusuf", 26)],
    }
    :espresso => Crew {
      jacks: [hire("Aldo", 9), hire("Bice", 11), hire("Ciro", 8), hire("Dina", 10)],
      guns: [hire("Enzo", 7), hire("Fia", 9), hire("Gino", 6), hire("Ilaria", 8)],
      tires: [hire("Luca", 10), hire("Mara", 8), hire("Nino", 20), hire("Pia", 9)],
    }
    :crosswind => Crew {
      jacks: [hire("Anouk", 21), hire("Bram", 16), hire("Cleo", 23), hire("Dev", 17)],
      guns: [hire("Esme", 12), hire("Finn", 18), hire("Greta", 19), hire("Hugo", 7)],
      tires: [hire("Ines", 20), hire("Joss", 23), hire("Kira", 27), hire("Lars", 35)],
    }
    :scratch => Crew {
      jacks: [hire("Moss", 24), hire("Nia", 22), hire("Omar", 31), hire("Pip", 22)],
      guns: [hire("Rex", 18), hire("Sol", 11), hire("Tess", 25), hire("Uri", 33)],
      tires: [hire("Vera", 19), hire("Walt", 28), hire("Xan", 26), hire("Zoe", 29)],
    }
  }
}

fn hire(name: Str, delay: Delay) -> Mechanic { Mechanic { name, delay } }
