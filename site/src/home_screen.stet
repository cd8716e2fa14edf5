// The first screen lists a person's gatherings.
import ../../src/gatherings
import ./layout { Shell }

view HomeScreen() at "/" in Shell {
  live mine = await Server.gatherings.mine()

  <h1>"Your gatherings"</h1>
  <ul class="list">
    for summary in @mine { <li>{summary.title}</li> }
  </ul>
}
