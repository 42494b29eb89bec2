import icons { Icon }
import ../rules/training { Trick }

pub view TrickCard(trick: Trick, ...button) {
  <button class="plain trick" ...>
    <span class="emblem"><Emblem trick={trick}/></span>
    <span class="lettering"><b>{trick.title}</b><small>{trick.effect}</small></span>
  </button>
}

pub view Emblem(trick: Trick) {
  match trick {
    :hop => <Icon name={icons.arrow_up}/>
    :duck => <Icon name={icons.arrow_down}/>
    :somersault => <Icon name={icons.rotate_cw}/>
    :stand_tall => <Icon name={icons.dice_6}/>
    :play_dead => <Icon name={icons.dice_1}/>
    :trapeze => <Icon name={icons.arrow_left_right}/>
    :copycat => <Icon name={icons.cat}/>
    :seesaw => <Icon name={icons.arrow_up_down}/>
  }
}
