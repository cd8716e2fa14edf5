// Editing a gathering's details, and deleting it.
import calls
import editing { Draft }
import icons { Icon }
import router
import widgets/dialog
import widgets/menus
import ../../share/names { isolated }
import ../../src/gathering { Details }
import ../../src/gatherings
import ./answer_by_field { AnswerByField }
import ./layout { Field }

pub view OrganizerMenu(
  id: Text,
  details: Details,
  time_zone: Text,
  fixed_date_id: Int?,
  mails_guests: Bool,
) {
  live decision = calls.deciding_on(fixed_date_id)
  var is_editing = false

  action delete() {
    skip if running

    detail = if mails_guests {
      "Your guests will be mailed that it has been called off. This can't be undone."
    } else {
      "It will be gone for all of your guests too. This can't be undone."
    }

    if await dialog.confirm(
      "Delete {isolated(details.title)}?",
      detail,
      accept: "Delete",
      is_destructive: true,
    ) {
      await Server.gatherings.delete(id, @decision.seen)
      router.replace("/")
    }
  }

  <menus.Menu class="icon" aria-label="Manage this gathering">
    view label() { <Icon name={icons.ellipsis}/> }
    <menus.MenuItem on.click={@is_editing = true}>"Edit details and turnout"</menus.MenuItem>
    <menus.MenuItem on.click={delete()}>"Delete this gathering"</menus.MenuItem>
  </menus.Menu>
  if @is_editing {
    <DetailsDialog
      id={id}
      details={details}
      time_zone={time_zone}
      mails_guests={mails_guests}
      on.close={@is_editing = false}
    />
  }
}

view DetailsDialog(id: Text, details: Details, time_zone: Text, mails_guests: Bool, on.close) {
  var draft = Draft.of(details)

  <dialog.Dialog aria-label="Details" on.close={on.close()}>
    <form
      edits={edit @draft}
      key={id}
      on.submit={
        await Server.gatherings.update(id, form)
        on.close()
      }
    >
      <h2>"Edit the details"</h2>
      <Field label="Name" value={edit @draft.title} required/>
      <div>
        <label>
          "Place (optional)"
          <input value={edit @draft.place} aria-describedby={if mails_guests { "place-hint" }}/>
        </label>
        if mails_guests {
          <small id="place-hint" class="muted">
            "If you change the place, your guests will be mailed."
          </small>
        }
      </div>
      <label>
        "Note for your guests (optional)" <textarea value={edit @draft.note}></textarea>
      </label>
      <Field
        label="Smallest worthwhile turnout"
        type="number"
        value={edit @draft.min_turnout}
        required
      />
      <AnswerByField day={edit @draft.answer_by} time_zone={time_zone}/>
      <footer>
        <button type="button" on.click={on.close()}>"Cancel"</button>
        <button class="primary">"Save"</button>
      </footer>
    </form>
  </dialog.Dialog>
}
