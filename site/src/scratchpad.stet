// Lets a solver cross out what can't be in each house. The marks are never sent, and stay on the
// device until a sign-out.
import json { Json }
import storage
import ../../share/streets { Cast, House, Thing }

data Mark { house: House, thing: Thing }

Mark is Json

pub view Scratchpad(puzzle_id: Str, cast: Cast) {
  live marks = storage.slot("scratchpad {puzzle_id}", List<Mark>())

  fn toggle(mark: Mark) {
    @marks.change(all => {
      if all.has(mark) { all.retain(it => it != mark) } else { all.push(mark) }
    })
  }

  <details>
    <summary>"Scratchpad: cross out what can't be true"</summary>
    <div class="pad">
      for house in House.all[..cast.pets.size] {
        <div role="group" class="paint-{house.name}" aria-label="Notes on the {house.name} house">
          <strong>{house.name}</strong>
          for neighbor in cast.neighbors {
            mark = Mark { house, thing: :neighbor(neighbor) }
            <Candidate
              name={neighbor.label}
              is_out={@marks.value.has(mark)}
              on.toggle={toggle(mark)}
            />
          }
          <hr/>
          for pet in cast.pets {
            mark = Mark { house, thing: :pet(pet) }
            <Candidate name={pet.name} is_out={@marks.value.has(mark)} on.toggle={toggle(mark)}/>
          }
        </div>
      }
    </div>
  </details>
}

view Candidate(name: Str, is_out: Bool, on.toggle) {
  <button type="button" class="small ghost" aria-pressed={is_out} on.click={on.toggle()}>
    {name}
  </button>
}
