// Where the organizer says who a named guest turned out to be.
import locale
import text_search
import widgets/combobox
import widgets/dialog
import widgets/toasts
import ../../share/names { isolated }
import ../../src/board { GuestReport }
import ../../src/matching
import ./guest_list { GuestLabel }

// Both guests are kept as they were chosen, so that if one goes meanwhile, confirming says why not.
pub view MatchDialog(id: Text, named: GuestReport, guests: List<GuestReport>, on.close) {
  var picked: GuestReport? = none

  <dialog.Dialog aria-label="Who is {named.name}?" on.close={on.close()}>
    if @picked is some(guest) {
      <form
        on.submit={
          await Server.matching.merge(id, named.id, guest.id)
          outcome = "{isolated(named.name)} is now listed as {isolated(guest.name)}."
          toasts.show(outcome, kind: :success)
          on.close()
        }
      >
        <h2>"Are {isolated(named.name)} and {isolated(guest.name)} the same person?"</h2>
        <Outcome named={latest(named, guests)} picked={latest(guest, guests)}/>
        <footer>
          <button type="button" class="ghost" autofocus on.click={@picked = none}>"Back"</button>
          <button type="button" on.click={on.close()}>"Cancel"</button>
          <button class="primary">"Confirm"</button>
        </footer>
      </form>
    } else {
      <div class="stack">
        <h2>"Who is {isolated(named.name)}?"</h2>
        <p class="muted">"If they've joined without their own link, pick them here."</p>
        <Picker guests={guests.filter(it => it.can_be_picked)} on.pick={@picked = value}/>
        <div class="row"><button class="end" on.click={on.close()}>"Cancel"</button></div>
      </div>
    }
  </dialog.Dialog>
}

fn latest(chosen: GuestReport, guests: [GuestReport]) -> GuestReport {
  guests.first_where(it => it.id == chosen.id) else chosen
}

view Picker(guests: List<GuestReport>, on.pick: GuestReport) {
  var typed = ""

  <combobox.Combobox
    aria-label="Find a guest"
    placeholder="Find a guest"
    autofocus
    mode={:always_open}
    popup_label="Guests who have joined"
    text={@typed}
    options={guests.filter(it => text_search.contains(it.name, @typed.trim()))}
    on.input={@typed = value}
    on.pick={on.pick(value)}
  >
    view row(guest) { <span class="choice"><GuestLabel guest={guest}/></span> }
  </combobox.Combobox>
}

view Outcome(named: GuestReport, picked: GuestReport) {
  live merged = GuestReport { ..picked, invited_as: picked.invited_as + [named.name] }
  live named_name = isolated(named.name)
  live picked_name = isolated(picked.name)

  if not picked.invited_as.is_empty() {
    <p class="alert warning" role="alert">
      "{@picked_name} is already invited as {locale.list(picked.invited_as.map(isolated))}. "
      "One person's answers will stand for {locale.list(@merged.invited_as.map(isolated))}."
    </p>
  }
  <ul class="effects">
    <li>"The two rows become one: " <GuestLabel guest={@merged}/> "."</li>
    <li>
      if picked.is_essential {
        "{@picked_name} stays essential."
      } else if named.is_essential {
        "{@picked_name} becomes essential, as {@named_name} is."
      } else {
        "Neither is essential, and that stays so."
      }
    </li>
    <li>"{@picked_name} keeps every answer, and nobody is told."</li>
    <li>"{@named_name}'s unused link stops working. This can't be undone."</li>
  </ul>
}
