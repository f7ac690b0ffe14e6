// Draws a street.
import ../../share/streets { Home, House, Pet }
import ./pets { PetIcon }

pub view StreetPicture(homes: [Home], label: Str, is_small: Bool = false) {
  <ol class="street" class.mini={is_small} aria-label={label}>
    for i, home in homes key i {
      <Building house={House.all[i]} pet={home.pet}>
        <strong>{home.neighbor.label}</strong>
        <span class="pet">{home.pet.name}</span>
      </Building>
    }
  </ol>
}

// The roof names its color, for those who can't tell them apart.
view Building(house: House, pet: Pet?, children: view()) {
  <li class="house paint-{house.name}">
    <div class="roof">{house.name}</div>
    <div class="walls">
      <div class="window">
        if pet is some(animal) {
          <PetIcon pet={animal}/>
        } else {
          <span aria-hidden="true">"?"</span>
        }
      </div>
      children()
    </div>
  </li>
}
