// The scene behind the title, where the puddle reflects the game's own name.
import random
import ../rules/puddle { pour }
import ../rules/sign { Sign }
import ../signs/lettering { word }
import ../water/ripples { stir }
import ./painter { Scene }

pub fn title_scene() -> Scene {
  var rng = random.new(7)
  puddle = pour(edit rng)
  tubes = word("PUDDLE", 0, 50, 112, :pink) + word("READ THE", 0, -72, 68, :cyan)
  Scene { sign: Sign { tubes }, puddle, water: stir(puddle, 26, edit rng) }
}
