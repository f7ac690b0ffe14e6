// The fields that writing and repairing share.
import editing { Draft }
import icons { Icon }
import ../../share/clues { Clue, ClueKind }
import ../../share/streets { cast_of, House, Street, Thing }
import ../../share/wording { max_clues, too_many_clues, Wording }
import ./layout { Field }

pub view TitleFields(edit wording: Draft<Wording>) {
  <Field label="Title" value={edit @wording.title} required/>
  <div>
    <label>
      "Story (optional)"
      <textarea
        rows="4"
        placeholder="Set the scene. Only the clues count when an answer is checked."
        value={edit @wording.story}
      ></textarea>
    </label>
  </div>
}

pub view ClueFields(edit wording: Draft<Wording>, answer: Street?) {
  live clues = @wording.clues.value() else []

  if not @clues.is_empty() {
    <ol class="clues">
      for i, clue in @clues key clue.sentence() {
        <li>
          <span>{clue.sentence()}</span>
          if answer is some(street) and not clue.holds(street) {
            <span class="badge danger">"No longer true"</span>
          }
          <button
            type="button"
            class="ghost icon small"
            aria-label="Remove clue {i + 1}"
            on.click={_ = @wording.clues.remove(i)}
          >
            <Icon name={icons.x}/>
          </button>
        </li>
      }
    </ol>
  }
  if answer is some(street) {
    <ClueComposer answer={street} clues={@clues} on.add={@wording.clues.push(Draft.of(value))}/>
  } else {
    <p class="empty">"Fill in every house, and then you can add clues."</p>
  }
}

// Each select offers only what makes sense after those before it, and falls back to its first
// option.
view ClueComposer(answer: Street, clues: [Clue], on.add: Clue) {
  var picked_subject: Thing? = none
  var picked_kind: ClueKind? = none
  var picked_object: Thing? = none

  live things = things_on(answer)
  live subjects = @things.filter(it => it is not :house(_))
  live subject = pick(@subjects, @picked_subject)
  live kinds = ClueKind.all.filter(it => not objects_for(@subject, it, @things).is_empty())
  live kind = pick(@kinds, @picked_kind)
  live objects = objects_for(@subject, @kind, @things)
  live clue = Clue { subject: @subject, kind: @kind, object: pick(@objects, @picked_object) }
  live has_chosen =
    @picked_subject is not none or @picked_kind is not none or @picked_object is not none
  live obstacle = obstacle_to(@clue, clues, answer, @has_chosen)

  <div class="composer" role="group" aria-label="New clue">
    <ThingSelect
      label="Who or what"
      things={@subjects}
      chosen={@subject}
      on.pick={@picked_subject = value}
    />
    <select aria-label="Kind of clue" value={@kind} on.change={@picked_kind = value}>
      for choice in @kinds { <option value={choice.name}>{choice.words}</option> }
    </select>
    <ThingSelect
      label="Of whom or what"
      things={@objects}
      chosen={@clue.object}
      on.pick={@picked_object = value}
    />
    <div class="row">
      <small role="status" class="muted">{@obstacle else "That's true of your answer."}</small>
      <button type="button" class="end" disabled={@obstacle is not none} on.click={on.add(@clue)}>
        <Icon name={icons.plus}/>"Add clue"
      </button>
    </div>
  </div>
}

view ThingSelect(label: Str, things: [Thing], chosen: Thing, on.pick: Thing?) {
  <select
    aria-label={label}
    value={chosen.words()}
    on.change={on.pick(things.first_where(it => it.words() == value))}
  >
    for thing in things key thing.words() { <option value={thing.words()}>{thing.words()}</option> }
  </select>
}

fn things_on(street: Street) -> List<Thing> {
  cast = cast_of(street)
  cast.neighbors.map(it => Thing.neighbor(it))
    + cast.pets.map(it => Thing.pet(it))
    + House.all[..street.size].map(it => Thing.house(it))
}

fn objects_for(subject: Thing, kind: ClueKind, things: [Thing]) -> List<Thing> {
  things.filter(object => Clue { subject, kind, object }.makes_sense())
}

fn pick<T: Equal + Copy + Owned>(options: [T], wanted: T?) -> T {
  options.first_where(it => it == wanted) else options[0]
}

fn obstacle_to(clue: Clue, clues: [Clue], answer: Street, has_chosen: Bool) -> Text? {
  if clues.size >= max_clues { return too_many_clues }
  if clues.has(clue) { return "You have that clue." }
  if clue.holds(answer) { return none }
  if has_chosen { "That isn't true of your answer." } else { "Choose a clue to add." }
}
