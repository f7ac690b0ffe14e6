// Lets a solver cross out what can't be in each house. The marks aren't sent or saved.
import ../../share/streets { Cast, House }

pub view Scratchpad(cast: Cast) {
  <details>
    <summary>"Scratchpad: cross out what can't be true"</summary>
    <div class="pad">
      for house in House.all[..cast.pets.size] {
        <div role="group" class="paint-{house.name}" aria-label="Notes on the {house.name} house">
          <strong>{house.name}</strong>
          for neighbor in cast.neighbors { <Candidate name={neighbor.label}/> }
          <hr/>
          for pet in cast.pets { <Candidate name={pet.name}/> }
        </div>
      }
    </div>
  </details>
}

view Candidate(name: Str) {
  var is_out = false

  <button type="button" class="small ghost" aria-pressed={@is_out} on.click={@is_out = not @is_out}>
    {name}
  </button>
}
