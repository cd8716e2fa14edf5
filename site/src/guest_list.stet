// Where the organizer invites guests, and marks the essential ones.
import avatar { Avatar }
import icons { Icon }
import locale
import widgets/dialog
import ../../share/names { isolated }
import ../../src/board { Board, GuestReport }
import ../../src/guests
import ../../src/invitations
import ./essential_toggle { EssentialToggle }
import ./invitation_links { GroupLink }
import ./reminding { RemindAll }

pub view GuestList(id: Text, board: Board, is_on_list: Bool, guest_actions: view(GuestReport)) {
  live upcoming = board.dates.filter(date => date.outlook is not :passed).map(date => date.id)

  <GroupLink id={id} code={board.group_code}/>
  <div class="card stack">
    <div class="row">
      <h2 class="grow">"Guest list"</h2>
      if not is_on_list {
        <button on.click={_ = await Server.invitations.accept(board.group_code)}>
          "Add myself"
        </button>
      }
    </div>
    <p class="muted">
      "No date works without a yes from every essential guest. Only you see the stars."
    </p>
    if board.guests.is_empty() { <p class="empty">"Nobody is on the list yet."</p> }
    if board.guests.any(guest => guest.offers_reminder) { <RemindAll id={id}/> }
    <ul class="list guests">
      for guest in board.guests {
        <GuestRow id={id} guest={guest} date_ids={@upcoming}>guest_actions(guest)</GuestRow>
      }
    </ul>
    <NewGuestForm id={id}/>
  </div>
}

view GuestRow(id: Text, guest: GuestReport, date_ids: List<Int>, children: view()) {
  action remove() {
    skip if running

    detail =
      "Their answers will be erased. They can still join by the group link, unless you replace it."
    if await dialog.confirm(
      "Remove {isolated(guest.name)}?",
      detail,
      accept: "Remove",
      is_destructive: true,
    ) {
      await Server.guests.remove(id, guest.id)
    }
  }

  <li>
    <Avatar name={guest.name} class="wide-only"/>
    <div class="who">
      <GuestLabel guest={guest}/>
      <div class="row standing">
        <small class="muted">{standing_text(guest, date_ids)}</small>
        children()
      </div>
    </div>
    <EssentialToggle
      name={guest.name}
      is_on={guest.is_essential}
      on.switch={await Server.guests.set_essential(id, guest.id, value)}
    />
    <button class="ghost icon" aria-label="Remove {guest.name}" on.click={remove()}>
      <Icon name={icons.x}/>
    </button>
  </li>
}

pub view GuestLabel(guest: GuestReport) {
  live labels = other_names(guest)

  <strong>{isolated(guest.name)}</strong>
  if not @labels.is_empty() {
    <span class="muted">" (invited as {locale.list(@labels)})"</span>
  }
}

// The names that a guest was invited under, without repeats or their own.
fn other_names(guest: GuestReport) -> List<Text> {
  var seen = Set.of([guest.name]), names = List<Text>()
  for name in guest.invited_as {
    if seen.add(name) { names.push(isolated(name)) }
  }

  names
}

fn standing_text(guest: GuestReport, date_ids: [Int]) -> Text {
  match guest.standing {
    :invited(_) => "Hasn't joined yet"
    :joined => "Answered {date_ids.count(id => guest.answers.has(id))} of {date_ids.size}"
    :left => "Has left"
  }
}

view NewGuestForm(id: Text) {
  <form
    class="row"
    on.submit={
      await Server.guests.add(id, form)
      form.reset()
    }
  >
    <div class="new-name">
      <input
        name="name"
        aria-label="New guest"
        placeholder="A guest's name"
        required
        autocomplete="off"
      />
    </div>
    <label class="essential"><input type="checkbox" name="is_essential"/>"Essential"</label>
    <button>"Add guest"</button>
  </form>
}
