// Where an organizer starts a gathering.
import icons { Icon }
import locale
import router
import ../../share/limits { max_guests }
import ../../src/gathering { Details, Slot }
import ../../src/gatherings { Plan }
import ../../src/guests { GuestName, NewGuest }
import ./date_picker { DatePicker }
import ./essential_toggle { EssentialToggle }
import ./layout { Field, Shell }

// A row of the guest list as it's being typed. One that's left blank is ignored.
data GuestRow { key number: Int, name: Text = "", is_essential: Bool = false }

view NewScreen() at "/new" in Shell {
  var slots = List<Slot>()
  var rows: List<GuestRow> = [GuestRow { number: 1 }, GuestRow { number: 2 }]

  action create(details: Details, organizer_comes: Bool) {
    skip if running

    named = @rows.filter_map(row => NewGuest {
      name: try GuestName.of(row.name),
      is_essential: row.is_essential,
    })

    time_zone = locale.zone_name() else "UTC"
    id = await Server.gatherings.create(Plan {
      details,
      time_zone,
      slots: @slots,
      guests: named,
      organizer_comes,
    })

    router.replace("/gatherings/{id}?section=guests")
  }

  <title>"Plan a gathering"</title>
  <h1>"Plan a gathering"</h1>
  <form on.submit={create(form)}>
    <div class="card stack">
      <h2>"What's the occasion?"</h2>
      <div class="columns">
        <Field label="Name" name="title" placeholder="Gran's 80th" required autocomplete="off"/>
        <Field label="Place (optional)" name="place" autocomplete="off"/>
      </div>
      <label>"Note for your guests (optional)" <textarea name="note"></textarea></label>
    </div>
    <div class="card stack">
      <h2>"Which dates are possible?"</h2>
      <DatePicker slots={edit @slots}/>
    </div>
    <div class="card stack">
      <h2>"Who has to be there?"</h2>
      <p class="muted">
        "Star the people that it can't happen without. Only you see the stars. Everyone you name gets a personal link, and there's a group link for the rest."
      </p>
      <GuestRows rows={edit @rows}/>
      <label>
        <input type="checkbox" name="organizer_comes" checked/>
        "Count me in: I'm essential, and I can make all of these dates"
      </label>
      <label>
        "Smallest worthwhile turnout"
        <input class="turnout" name="min_turnout" type="number" value="3" min="1" required/>
      </label>
    </div>
    <footer><button class="primary">"Create and get the links"</button></footer>
  </form>
}

view GuestRows(edit rows: List<GuestRow>) {
  fn focus_row(number: Int) {
    if number > max_guests { return }
    if number > @rows.size { @rows.push(GuestRow { number }) }
    Window.focus("guest-{number}")
  }

  <div class="guest-rows">
    for i, row in @rows {
      <div>
        <input
          id="guest-{row.number}"
          aria-label="Guest {row.number}"
          placeholder="A guest's name"
          maxlength="100"
          autocomplete="off"
          value={edit @rows[i].name}
          on.keydown.enter.prevent={focus_row(row.number + 1)}
        />
        <EssentialToggle
          name="Guest {row.number}"
          is_on={row.is_essential}
          on.switch={@rows[i].is_essential = value}
        />
      </div>
    }
    <button
      type="button"
      class="ghost"
      disabled={@rows.size >= max_guests}
      on.click={focus_row(@rows.size + 1)}
    >
      <Icon name={icons.plus}/>"Another guest"
    </button>
  </div>
}
