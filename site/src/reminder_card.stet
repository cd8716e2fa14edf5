// A reminder, as its guest sees it.
import icons { Icon }
import ../../share/names { isolated }

pub view ReminderCard(title: Text, organizer: Text, owed: Int, children: view()) {
  <div class="card row reminder">
    <Icon name={icons.bell}/>
    <div class="grow">
      <h2>"{isolated(organizer)} is waiting for your answers"</h2>
      <p>"You have {owed.with_noun("date", "dates")} to answer for {isolated(title)}."</p>
    </div>
    children()
  </div>
}
