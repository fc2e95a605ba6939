// What a visitor sees.
import ../../share/looks { Color, Shape }
import ./pot_picture { PotOutline }
import ./sign_in { SignInForm }

data Ornament { key left: Int, shape: Shape, color: Color, width: F64, height: F64 }

const ornaments: List<Ornament> = [
  Ornament { left: 12, shape: :vase, color: :celadon, width: 78.0, height: 150.0 },
  Ornament { left: 98, shape: :jug, color: :cobalt, width: 76.0, height: 108.0 },
  Ornament { left: 180, shape: :teapot, color: :oxblood, width: 112.0, height: 78.0 },
  Ornament { left: 300, shape: :mug, color: :ochre, width: 60.0, height: 54.0 },
  Ornament { left: 368, shape: :bowl, color: :clay, width: 80.0, height: 40.0 },
]

pub view Welcome() {
  <main class="welcome">
    <div>
      <svg viewBox="0 0 460 164" aria-hidden="true">
        for pot in ornaments {
          <g transform="translate({pot.left} {154.0 - pot.height})">
            <PotOutline shape={pot.shape} color={pot.color} width={pot.width} height={pot.height}/>
          </g>
        }
        <rect y="154" width="460" height="9" rx="3" fill="#8d8176"/>
      </svg>
      <h1>"Waiting for the Kiln"</h1>
      <p class="muted">
        "List your pots, and see when their turn will come. Every load starts with the pot that has waited longest."
      </p>
    </div>
    <SignInForm/>
  </main>
}
