import icons { Icon }
import ../reach { Interest }

table drawing(interest: Interest) -> icons.Drawing {
  :gardens  => icons.flower_2
  :history  => icons.castle
  :theatre  => icons.drama
  :music    => icons.music
  :food     => icons.utensils
  :wildlife => icons.bird
  :art      => icons.palette
  :railways => icons.train_front
  :boats    => icons.sailboat
  :games    => icons.dices
}

pub view InterestIcon(interest: Interest) {
  <Icon name={drawing(interest)}/>
}
