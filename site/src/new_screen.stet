// Where an organizer starts a gathering.
import drafts
import editing { Draft }
import icons { Icon }
import locale
import router
import ../../share/limits { max_guests }
import ../../src/gathering { Details, Slot }
import ../../src/gatherings { Plan }
import ../../src/guests { GuestName, NewGuest }
import ./answer_by_field { AnswerByField }
import ./date_picker { DatePicker }
import ./essential_toggle { EssentialToggle }
import ./layout { Field, Shell }

// A row of the guest list as it's being typed. One that's left blank is ignored.
data GuestRow { key number: Int, name: Text = "", is_essential: Bool = false }

// All that the form holds. It stays on the device until the gathering has been created.
data Sketch { details: Details, slots: List<Slot>, rows: List<GuestRow>, organizer_comes: Bool }

fn own_zone() -> Text { locale.zone_name() else "UTC" }

// Returns the gathering's id.
fn create(sketch: Sketch) -> Text {
  Sketch { details, slots, rows, organizer_comes } = sketch
  named = rows.filter_map(row => NewGuest {
    name: try GuestName.of(row.name),
    is_essential: row.is_essential,
  })

  time_zone = own_zone()
  await Server.gatherings.create(Plan { details, time_zone, slots, guests: named, organizer_comes })
}

view NewScreen() at "/new" in Shell {
  var draft = Draft<Sketch>.blank().preset((edit new) => {
    new.details.min_turnout.set(3)
    new.rows.set([GuestRow { number: 1 }, GuestRow { number: 2 }])
    new.organizer_comes.set(true)
  })

  <title>"Plan a gathering"</title>
  <h1>"Plan a gathering"</h1>
  <form
    edits={edit @draft}
    key={1}
    on.submit={
      id = await create(form)
      form.reset()
      router.replace("/gatherings/{id}?section=guests")
    }
  >
    <drafts.Autosave name="plan"/>
    <div class="card stack">
      <h2>"What's the occasion?"</h2>
      <div class="columns">
        <Field
          label="Name"
          value={edit @draft.details.title}
          placeholder="Gran's 80th"
          required
          autocomplete="off"
        />
        <Field label="Place (optional)" value={edit @draft.details.place} autocomplete="off"/>
      </div>
      <label>
        "Note for your guests (optional)" <textarea value={edit @draft.details.note}></textarea>
      </label>
    </div>
    <div class="card stack">
      <h2>"Which dates are possible?"</h2>
      <DatePicker slots={edit @draft.slots} time_zone={own_zone()}/>
      <AnswerByField day={edit @draft.details.answer_by} time_zone={own_zone()}/>
    </div>
    <div class="card stack">
      <h2>"Who has to be there?"</h2>
      <p class="muted">
        "Star the people that it can't happen without. Only you see the stars. Everyone you name gets a personal link, and there's a group link for the rest."
      </p>
      <GuestRows rows={edit @draft.rows}/>
      <label>
        <input type="checkbox" checked={edit @draft.organizer_comes}/>
        "Count me in: I'm essential, and I can make all of these dates"
      </label>
      <label>
        "Smallest worthwhile turnout"
        <input
          class="turnout"
          type="number"
          value={edit @draft.details.min_turnout}
          min="1"
          required
        />
      </label>
    </div>
    <footer><button class="primary">"Create and get the links"</button></footer>
  </form>
}

view GuestRows(edit rows: Draft<List<GuestRow>>) {
  fn focus_row(number: Int) {
    if number > max_guests { return }
    if number > @rows.size { @rows.push(Draft.of(GuestRow { number })) }
    Window.focus("guest-{number}")
  }

  <div class="guest-rows">
    for i, row in @rows {
      number = i + 1
      <div>
        <input
          id="guest-{number}"
          aria-label="Guest {number}"
          placeholder="A guest's name"
          maxlength="100"
          autocomplete="off"
          value={edit @rows[i].name}
          on.keydown.enter.prevent={focus_row(number + 1)}
        />
        <EssentialToggle
          name="Guest {number}"
          is_on={row.is_essential.value() == true}
          on.switch={@rows[i].is_essential.set(value)}
        />
      </div>
    }
    <button
      type="button"
      class="ghost"
      disabled={@rows.size >= max_guests}
      on.click={focus_row(@rows.size + 1)}
    >
      <Icon name={icons.plus}/>"Another guest"
    </button>
  </div>
}
