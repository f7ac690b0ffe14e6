// Draws a street.
import ../../share/streets { Cast, Home, House, Neighbor, Pet }
import ./pets { PetIcon }
import ./slots { placed, Slot }

pub view StreetPicture(homes: [Home], label: Str, is_small: Bool = false) {
  <ol class="street" class.mini={is_small} aria-label={label}>
    for i, home in homes key i {
      <Building house={House.all[i]} pet={home.pet}>
        <strong>{home.neighbor.label}</strong>
        <span class="pet">{home.pet.name}</span>
      </Building>
    }
  </ol>
}

// To fill in with a pencil.
pub view BlankStreet(size: Size) {
  <ol class="street" aria-label="Houses, from left to right">
    for house in House.all[..size] {
      <Building house={house} pet={none}>
        <span class="line"></span><span class="line"></span>
      </Building>
    }
  </ol>
}

pub view CastList(cast: Cast) {
  <p class="muted">
    "Neighbors: {cast.neighbors.map(it => it.label).join(", ")}. "
    "Pets: {cast.pets.map(it => it.name).join(", ")}."
  </p>
}

pub view StreetPicker(slots: [Slot], choices: Cast, on.change: List<Slot>) {
  // An arrow key chooses each option that it passes. So each choice starts from the street as it
  // was when its select got the focus, and those who were passed over go back to their houses.
  var at_focus: List<Slot>? = none

  fn choose(at: Size, chosen: Slot) { on.change(placed(@at_focus else slots, at, chosen)) }

  <ol
    class="street"
    aria-label="Houses, from left to right"
    on.focusin={@at_focus = copy slots}
    on.focusout={@at_focus = none}
  >
    for i, slot in slots key i {
      house = House.all[i]
      <Building house={house} pet={slot.pet}>
        <select
          aria-label="Neighbor in the {house.name} house"
          value={Text(slot.neighbor?.name else "")}
          on.change={choose(i, Slot { ..slot, neighbor: Neighbor.from_name(value) })}
        >
          <option value="">"Who?"</option>
          for neighbor in choices.neighbors {
            <option value={neighbor.name}>{neighbor.label}</option>
          }
        </select>
        <select
          aria-label="Pet in the {house.name} house"
          value={Text(slot.pet?.name else "")}
          on.change={choose(i, Slot { ..slot, pet: Pet.from_name(value) })}
        >
          <option value="">"Pet?"</option>
          for pet in choices.pets { <option value={pet.name}>{pet.name}</option> }
        </select>
      </Building>
    }
  </ol>
}

// The roof names its color, for those who can't tell them apart.
view Building(house: House, pet: Pet?, children: view()) {
  <li class="house paint-{house.name}">
    <div class="roof">{house.name}</div>
    <div class="walls">
      <div class="window">
        if pet is some(animal) {
          <PetIcon pet={animal}/>
        } else {
          <span aria-hidden="true">"?"</span>
        }
      </div>
      children()
    </div>
  </li>
}
