// Handing out the links that guests join by.
import browser
import icons { Icon }
import widgets/dialog
import widgets/toasts
import ../../src/invitations

fn link_for(code: Str) -> Text { "{window.location.origin}/join/{code}" }

pub action copy_link(code: Text, label: Text) {
  overlap if running

  link = link_for(code)
  if await Clipboard.write(link) {
    toasts.show("{label} is copied, and ready to send.", kind: :success)
  } else {
    toasts.show("This browser wouldn't copy it. The link is {link}", duration: 0s)
  }
}

pub view GroupLink(id: Text, code: Text) {
  action replace_link() {
    skip if running

    detail = "The old link will stop working. Guests who have joined stay on the list."
    if await dialog.confirm("Replace the group link?", detail, accept: "Replace") {
      await Server.invitations.replace_group_link(id)
      toasts.show("The group link has been replaced.")
    }
  }

  <div class="card row">
    <div class="grow">
      <h2>"Invite everyone"</h2>
      <p class="muted">
        "Anyone can join by the group link. If you've named someone below, send them their own link instead."
      </p>
    </div>
    <div class="row">
      <button class="primary" on.click={copy_link(code, "The group link")}>
        <Icon name={icons.link}/>"Copy group link"
      </button>
      <button class="ghost" on.click={replace_link()}>"Replace it"</button>
    </div>
  </div>
}
