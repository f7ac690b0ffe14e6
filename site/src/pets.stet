import icons { Icon }
import ../../share/streets { Pet }

pub view PetIcon(pet: Pet) {
  match pet {
    :bird => <Icon name={icons.bird}/>
    :cat => <Icon name={icons.cat}/>
    :dog => <Icon name={icons.dog}/>
    :fish => <Icon name={icons.fish}/>
    :rabbit => <Icon name={icons.rabbit}/>
    :rat => <Icon name={icons.rat}/>
    :snail => <Icon name={icons.snail}/>
    :turtle => <Icon name={icons.turtle}/>
  }
}
