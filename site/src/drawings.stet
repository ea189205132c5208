// The things in the pit box. Each is drawn at the origin, facing right.
import ./tasks { Post }

pub view Ground() {
  <rect class="tarmac" x="-450" y="-290" width="900" height="580"/>
  <rect class="apron" x="-320" y="-128" width="640" height="256" rx="6"/>
  <path class="rubber" d="M -450 -74 H 450 M -450 74 H 450"/>
  <path
    class="box-lines"
    d="M -270 -128 H -320 V -78 M 270 -128 H 320 V -78 M -270 128 H -320 V 78 M 270 128 H 320 V 78"
  />
  <path class="stop-marks" d="M 135 -112 V -40 M 135 112 V 40 M -150 -112 V -40 M -150 112 V 40"/>
  <path
    class="arrows"
    d="M -70 -26 l 26 26 l -26 26 M -20 -26 l 26 26 l -26 26 M 30 -26 l 26 26 l -26 26"
  />
}

const floor =
  "M -200 -34 L -112 -40 L -104 -68 H 40 L 84 -40 V 40 L 40 68 H -104 L -112 40 L -200 34 Z"

const body =
  "M 240 -6 Q 248 0 240 6 L 150 15 L 62 23 L 52 54 Q 10 64 -36 52 Q -84 40 -118 21 L -205 11"
    + " V -11 L -118 -21 Q -84 -40 -36 -52 Q 10 -64 52 -54 L 62 -23 L 150 -15 Z"

const front_wing = "M 186 -88 H 212 L 240 -10 V 10 L 212 88 H 186 L 200 10 V -10 Z"

pub view CarShadow() {
  <path d={floor}/>
  <path d={body}/>
  <path d={front_wing}/>
  <rect x="-236" y="-52" width="44" height="104"/>
}

pub view Car() {
  <path
    class="suspension"
    d="M 108 -16 L 135 -60 L 160 -12 M 108 16 L 135 60 L 160 12 M -120 -20 L -150 -58 L -182 -12 M -120 20 L -150 58 L -182 12"
  />
  <path class="carbon" d={floor}/>
  <path class="carbon" d={front_wing}/>
  <path
    class="livery-line"
    d="M 206 -84 L 231 -12 M 206 84 L 231 12 M 184 -88 H 216 M 184 88 H 216"
  />
  <path class="livery" d={body}/>
  <path
    class="shade"
    d="M 46 -46 Q -30 -50 -110 -15 L -20 -22 L 50 -25 Z M 46 46 Q -30 50 -110 15 L -20 22 L 50 25 Z"
  />
  <path class="stripe" d="M 240 -2.5 L 84 -7 V 7 L 240 2.5 Z M -24 -9 L -196 -2.5 V 2.5 L -24 9 Z"/>
  <rect class="carbon" x="-8" y="-15" width="66" height="30" rx="14"/>
  <circle class="stripe" cx="14" r="11"/>
  <path class="visor" d="M 18 -8 Q 26 0 18 8"/>
  <path class="halo" d="M -6 -18 H 30 Q 52 -16 56 0 Q 52 16 30 18 H -6 M 56 0 H 74"/>
  <rect class="carbon" x="-236" y="-52" width="44" height="104" rx="3"/>
  <rect class="livery" x="-228" y="-49" width="20" height="98" rx="2"/>
  <path class="livery-line" d="M -238 -52 H -190 M -238 52 H -190"/>
}

pub view Tire() {
  <rect class="tread" x="-32" y="-19" width="64" height="38" rx="9"/>
  <path class="sidewall" d="M -21 -16 H 21 M -21 16 H 21"/>
  <rect class="shine" x="-7" y="-12" width="14" height="24" rx="4"/>
}

pub view Figure(post: Post) {
  match post {
    :jack(_) => {
      <path class="jack" d="M 24 -11 V 11 M 24 0 H 76 M 76 -13 V 13"/>
      <path class="arms" d="M 2 -17 L 24 -9 M 2 17 L 24 9"/>
    }
    :gun(_) => {
      <path class="gun-barrel" d="M 30 0 H 46"/>
      <rect class="gun" x="18" y="-7" width="19" height="14" rx="4"/>
      <path class="arms" d="M 2 -17 L 16 -15 L 22 -7 M 2 17 L 16 15 L 22 7"/>
    }
    :tire(_) => <path class="arms" d="M 2 -17 L 22 -21 M 2 17 L 22 21"/>
  }
  <ellipse class="overalls" cx="-3" rx="13" ry="23"/>
  <circle class="helmet" r="12.5"/>
  <path class="visor" d="M 5 -8.5 Q 14 0 5 8.5"/>
}
