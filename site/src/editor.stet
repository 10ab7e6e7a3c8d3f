// The form in which a player makes or changes a night.
import icons { Icon }
import widgets/dialog
import ./name_tag { Tag }
import ./own_nights
import ./rules/design { Design, Tile, most_bursts }
import ./rules/draft { BurstDraft, Draft, Field, Regular, RoomDraft }
import ./rules/floor { middle_of, tile_count }
import ./rules/nights { Night, Room }
import ./timeline { Timeline }

// What's typed stays until Save or Cancel, even while another tab of the page is chosen.
var draft = Draft.of(:classic(:first_drip))
var night_id: Text? = none
var opened: Design? = none
var was_refused = false

pub live is_open = @night_id is not none

// Nothing is marked until Save is first refused, and then the marks follow the typing.
live problems = if @was_refused { @draft.problems() } else { [] }

// Save puts the night on the shelf under this id.
pub fn open(night: Night, id: Str) {
  @draft = Draft.of(night)
  @night_id = id
  @opened = if night is :own(design) { design } else { none }
  @was_refused = false
  Window.focus(id_of(:name))
}

action save() {
  skip if running

  id = copy @night_id else return
  design = @draft.finish() else {
    @was_refused = true
    Window.focus(id_of(@draft.problems()[0].field))
    return
  }

  match own_nights.save_if_unchanged(id, @opened, design) {
    :saved => close()
    // The editor stays open as it is, and its footer already says that the shelf is full.
    :full => {}
    :changed_meanwhile => {
      may_replace = await dialog.confirm(
        "This night was changed in another tab. Replace it?",
        accept: "Replace",
        decline: "Keep editing",
        is_destructive: true,
      )
      if may_replace and own_nights.overwrite(id, design) { close() }
    }
  }
}

fn close() {
  id = @night_id.take() else return
  Window.focus(if own_nights.shelf.nights.has(id) { "play-{id}" } else { "new-night" })
}

fn id_of(field: Field) -> HtmlName {
  match field {
    :name => "night-name"
    :closing => "closing-time"
    :rooms => "night-rooms"
    :bursts(room) => "bursts-{room.name}"
    :start(room, burst) => "start-{room.name}-{burst}"
    :end(room, burst) => "end-{room.name}-{burst}"
    :rate(room, burst) => "rate-{room.name}-{burst}"
    :drips(room) => "drips-{room.name}"
    :regulars => "regulars"
    :arrival(bather) => "arrival-{bather.name}"
  }
}

fn problem_at(field: Field) -> Text? {
  @problems.first_where(problem => problem.field == field)?.why
}

pub view Editor() {
  live is_new = not own_nights.shelf.nights.has(@night_id else "")

  <section class="editor sheet" aria-label="The editor">
    <header>
      <h2>
        if @is_new { "A new night" } else { "Edit this night" }
      </h2>
    </header>
    <Timeline draft={@draft}/>
    <form novalidate on.submit={save()}>
      <div class="basics">
        <label>"Name" <Entry field={:name} text={edit @draft.name}/></label>
        <Why field={:name}/>
        <label>
          "Closing time (s)"
          <Entry field={:closing} text={edit @draft.closing} inputmode="numeric"/>
        </label>
        <Why field={:closing}/>
      </div>
      <Rooms/>
      <Regulars/>
      <footer>
        if @is_new { <own_nights.Fullness/> }
        <button class="primary">"Save"</button>
        <button type="button" on.click={close()}>"Cancel"</button>
      </footer>
    </form>
  </section>
}

// Every entry is tied to text, so that whatever is typed stays as it is.
view Entry(field: Field, edit text: Text, ...input) {
  <input
    id={id_of(field)}
    autocomplete="off"
    value={edit @text}
    aria-invalid={problem_at(field) is not none}
    aria-describedby="why-{id_of(field)}"
    ...
  />
}

view Why(field: Field) {
  if problem_at(field) is some(why) { <p id="why-{id_of(field)}" class="problem">{why}</p> }
}

view Rooms() {
  <section
    id={id_of(:rooms)}
    tabindex="-1"
    aria-label="Rooms"
    aria-describedby="why-{id_of(:rooms)}"
  >
    for place, room in @draft.rooms { <RoomFields room={room.room} place={place}/> }
    <Why field={:rooms}/>
    <div class="row">
      for room in Room.all if not @draft.rooms.any(it => it.room == room) {
        <button type="button" on.click={add_room(room)}>"Add the {room.title}"</button>
      }
    </div>
  </section>
}

fn add_room(room: Room) {
  @draft.rooms.push(RoomDraft { room })
  Window.focus(id_of(:start(room, 0)))
}

view RoomFields(room: Room, place: Size) {
  live count = @draft.rooms[place].bursts.size

  fn add_burst() {
    @draft.rooms[place].bursts.push(BurstDraft {})
    Window.focus(id_of(:start(room, @count - 1)))
  }

  fn remove_burst(index: Int) {
    _ = @draft.rooms[place].bursts.remove(index)
    Window.focus("add-burst-{room.name}")
  }

  <section id={id_of(:bursts(room))} class="room-fields" tabindex="-1" aria-label={room.title}>
    <header>
      <h3>{room.title}</h3>
      <button
        type="button"
        class="ghost small"
        aria-label="Remove the {room.title}"
        on.click={@draft.rooms.retain(it => it.room != room)}
      >
        "Remove"
      </button>
    </header>
    for i in 0..@count {
      <BurstFields
        room={room}
        index={i}
        burst={edit @draft.rooms[place].bursts[i]}
        can_remove={@count > 1}
        on.remove={remove_burst(i)}
      />
    }
    <Why field={:bursts(room)}/>
    if @count < most_bursts {
      <button
        type="button"
        class="small"
        id="add-burst-{room.name}"
        aria-label="Add a burst to the {room.title}"
        on.click={add_burst()}
      >
        "Add a burst"
      </button>
    }
    <div class="drips">
      <label>
        "Drip 1"
        <DripChoice aria-label="{room.title} drip 1" tile={edit @draft.rooms[place].first_drip}/>
      </label>
      <label>
        "Drip 2"
        <DripChoice
          id={id_of(:drips(room))}
          aria-label="{room.title} drip 2"
          aria-invalid={problem_at(:drips(room)) is not none}
          aria-describedby="why-{id_of(:drips(room))}"
          tile={edit @draft.rooms[place].second_drip}
        />
      </label>
    </div>
    <Why field={:drips(room)}/>
    <small>
      "Tiles are numbered from the flood. Each drip adds 0.2 L/s while the pipe is burst."
    </small>
  </section>
}

view BurstFields(room: Room, index: Int, edit burst: BurstDraft, can_remove: Bool, on.remove) {
  live name = "{room.title} burst {index + 1}"

  <div class="burst">
    <label>
      "Start (s)"
      <Entry
        field={:start(room, index)}
        text={edit @burst.from}
        inputmode="numeric"
        aria-label="{@name} start"
      />
    </label>
    <label>
      "End (s)"
      <Entry
        field={:end(room, index)}
        text={edit @burst.until}
        inputmode="numeric"
        aria-label="{@name} end"
      />
    </label>
    <label>
      "Rate (L/s)"
      <Entry
        field={:rate(room, index)}
        text={edit @burst.rate}
        inputmode="decimal"
        aria-label="{@name} rate"
      />
    </label>
    <button
      type="button"
      class="ghost icon"
      aria-label="Remove {@name}"
      disabled={not can_remove}
      on.click={on.remove()}
    >
      <Icon name={icons.x}/>
    </button>
    // A rate that has this note has no problem, so the two never share the id that describes it.
    if @burst.rounded_from() is some(flow) {
      <small id="why-{id_of(:rate(room, index))}" class="rounded">
        "Rounded from {(F64(flow) / 1000.0).to_fixed(2)}"
      </small>
    }
  </div>
  <Why field={:start(room, index)}/>
  <Why field={:end(room, index)}/>
  <Why field={:rate(room, index)}/>
}

view DripChoice(edit tile: Tile?, ...select) {
  <select value={edit @tile} ...>
    <option value="">"None"</option>
    for number in 1..=tile_count {
      <option value="{number}">
        "Tile {number} ({(F64(middle_of(number)) / 1000.0).to_fixed(2)} m)"
      </option>
    }
  </select>
}

view Regulars() {
  <section
    id={id_of(:regulars)}
    tabindex="-1"
    aria-label="Regulars"
    aria-describedby="why-{id_of(:regulars)}"
  >
    <h3>"Who comes, and when"</h3>
    <Why field={:regulars}/>
    <div class="regulars">
      for place, regular in @draft.regulars {
        <RegularFields regular={edit @draft.regulars[place]}/>
      }
    </div>
  </section>
}

view RegularFields(edit regular: Regular) {
  <div class="regular">
    <label class="comes">
      <input
        type="checkbox"
        aria-label="{@regular.bather.title} comes"
        checked={edit @regular.comes}
      />
      <Tag bather={@regular.bather}/>
    </label>
    if @regular.comes {
      <label class="arrives">
        "at"
        <Entry
          field={:arrival(@regular.bather)}
          text={edit @regular.arrives}
          inputmode="numeric"
          aria-label="{@regular.bather.title} arrives at"
        />
        "s"
      </label>
      <Why field={:arrival(@regular.bather)}/>
    }
  </div>
}
