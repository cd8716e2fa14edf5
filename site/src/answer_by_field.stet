import editing { Draft }
import time
import ./date_parts { foreign_zone_text }

// It has no `min`, since a day that's over mustn't stop the form's other edits.
pub view AnswerByField(edit day: Draft<time.Date?>, time_zone: Text) {
  live zone = foreign_zone_text(time_zone).map(it => ", {it}") else ""

  <div>
    <label>
      "Answer by (optional)"
      <input type="date" value={edit @day} aria-describedby="answer-by-hint"/>
    </label>
    <small id="answer-by-hint" class="muted">
      "Guests who haven't answered are reminded at 09:00 that day{@zone}. Late answers still count."
    </small>
  </div>
}
